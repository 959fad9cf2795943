// The notebook's Week page, and the loops that each day allows.
import test_tabs { BrowserTab, css, open_tab }
import ./testing/opening { open_saved, open_week }
import ./testing/playing { play_greedily, send, wait_for_turn }
import ./testing/reading { final_scores, shown, week_table }
import ./testing/saves { greedy_save, with_damaged_tuesday }

with test_tabs

const tuesday_morning: List<Text> = [
  "1. You 34 – – – – 5 34 1",
  "1. Pip 34 – – – – 5 34 1",
  "1. Mabel 34 – – – – 5 34 1",
  "1. Otto 34 – – – – 5 34 1",
  "5. Wren 33 – – – – 0 33 3",
]

fn expect_loop_refused(tab: BrowserTab) {
  before = shown(tab, ".wall-clock, .clerk-you .held")
  expect shown(tab, ".mouth:disabled small") == "Untouched · 0 left"
  tab.click(css(".parcel:first-child"))
  tab.press("4")
  tab.click(css(".pipe.clerk-you.lane-return_loop text"))
  expect tab.is_visible("You've used up your loops.")
  expect shown(tab, ".wall-clock, .clerk-you .held") == before
}

test "on Monday the Week page has everyone level, with two loops" {
  tab = open_week(5)
  expect shown(tab, "[role=tab]") == "Canisters | Clues | Rivals | Week"
  tab.press_in("Canisters", "end")
  expect shown(tab, ".week-table thead th")
    == "Clerk | Mon | Tue | Wed | Thu | Fri | Merits | Total | Loops today"
  expect week_table(tab)
    == ["You", "Pip", "Mabel", "Wren", "Otto"].map(name => "1. {name} – – – – – 0 0 2")
}

test "a single game has no Week page, even if that was open before" {
  tab = open_week(5)
  tab.click("Week")
  tab.click("New game")
  expect shown(tab, "[role=tab]") == "Canisters | Clues | Rivals"
  expect shown(tab, "[role=tab][aria-selected=true]") == "Canisters"
  expect tab.count(css(".whereabouts")) == 5
  expect shown(open_tab("/?office=22"), "[role=tab]") == "Canisters | Clues | Rivals"
}

test "a leader has one loop, and the table stays as it was until the day ends" {
  set_time_limit(120s)
  tab = open_saved(greedy_save(5, :monday))
  tab.click("On to Tuesday")
  tab.reload()
  expect shown(tab, ".share, .wall-clock, .lane-return_loop small")
    == "Week 5 · Tuesday | Tick 0 | Untouched · 1 left"
  tab.click("Week")
  send(tab, :gem, :return_loop)
  wait_for_turn(tab)
  expect shown(tab, ".wall-clock, .tray h2") == "Tick 3 | Canister C is at your desk"
  expect_loop_refused(tab)
  while tab.count(css(".results")) == 0 {
    expect week_table(tab) == tuesday_morning
    play_greedily(tab, count: 1)
  }

  expect final_scores(tab) == "1. Pip 46, 2. Wren 40, 3. You 35, 4. Mabel 31, 5. Otto 9"
}

test "those who share last place have three loops, and a fourth is refused after a reload too" {
  set_time_limit(120s)
  tab = open_saved(greedy_save(16, :monday))
  tab.click("On to Tuesday")
  tab.click("Week")
  expect week_table(tab) == [
    "1. Pip 44 – – – – 5 44 1",
    "2. Mabel 38 – – – – 3 38 2",
    "3. Wren 32 – – – – 2 32 2",
    "4. You 30 – – – – 1 30 3",
    "4. Otto 30 – – – – 1 30 3",
  ]
  for tick, canister in ["A", "E", "D"] {
    expect shown(tab, ".wall-clock, .tray h2, .lane-return_loop small")
      == "Tick {tick} | Canister {canister} is at your desk | Untouched · {3 - tick} left"
    play_greedily(tab, count: 1)
  }

  for _ in 0..2 {
    expect shown(tab, ".wall-clock") == "Tick 4"
    expect_loop_refused(tab)
    tab.reload()
  }

  play_greedily(tab)
  expect final_scores(tab) == "1. Mabel 41, 2. You 36, 3. Pip 33, 4. Otto 32, 5. Wren 13"
}

test "on Thursday only you have one loop, though three clerks have as many merits" {
  tab = open_saved(greedy_save(5, :thursday, moves: 2))
  tab.click("Week")
  expect week_table(tab) == [
    "1. You 34 35 33 – – 10 102 1",
    "2. Pip 34 46 13 – – 10 93 2",
    "3. Otto 34 9 49 – – 10 92 2",
    "4. Mabel 34 31 30 – – 8 95 2",
    "5. Wren 33 40 25 – – 4 98 3",
  ]
}

test "a week that resumes before an illegal move counts none of the later days" {
  tab = open_saved(with_damaged_tuesday(moves => moves[1].lane = :return_loop))
  tab.click("Week")
  expect week_table(tab) == tuesday_morning
}

test "the rules explain a week's merits and loops" {
  tab = open_tab("/?office=1")
  tab.click("Rules")
  expect tab.has_text(css(".help"), "Each day's places earn 5, 3, 2, 1 and 0 merits")
  expect tab.has_text(css(".help"), "has one loop that day, and whoever is last has three.")
}
