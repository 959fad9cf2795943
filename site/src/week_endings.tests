// How each day of a week ends, and looking back at the days before it.
import test_tabs { BrowserTab, css, wait }
import ./rules/week { Day }
import ./testing/opening { expect_saved, open_saved, open_week }
import ./testing/playing { play_greedily }
import ./testing/reading { final_scores, shown, week_table }
import ./testing/saves { greedy_save }

with test_tabs

const outlook = ".outlook > *"

const fridays_table: List<Text> = [
  "1. You 34 35 33 37 39 16 178 2",
  "2. Otto 34 9 49 51 31 16 174 1",
  "3. Mabel 34 31 30 30 45 14 170 2",
  "4. Pip 34 46 13 37 19 13 149 2",
  "5. Wren 33 40 25 18 32 6 148 3",
]

test "Monday ends with the table and Tuesday's loops, and a reload shows the same ending" {
  set_time_limit(120s)
  tab = open_week(5)
  play_greedily(tab)
  expect final_scores(tab) == "1. You 34, 1. Pip 34, 1. Mabel 34, 1. Otto 34, 5. Wren 33"
  expect week_table(tab) == [
    "1. You 34 – – – – 5 34 2",
    "1. Pip 34 – – – – 5 34 2",
    "1. Mabel 34 – – – – 5 34 2",
    "1. Otto 34 – – – – 5 34 2",
    "5. Wren 33 – – – – 0 33 2",
  ]
  expect shown(tab, outlook)
    == "Monday is over | On Tuesday, you, Pip, Mabel and Otto will have one loop, and Wren will have three. | On to Tuesday"
  expect shown(tab, "[role=tab]") == "Monday" and tab.count(css(".pick")) == 50
  expect not tab.has_text(css("main"), " again")
  ending = tab.screen()
  tab.reload()
  expect tab.screen() == ending
}

test "a whole week can be played by the keys alone" {
  set_time_limit(5m)
  tab = open_week(5)
  var tomorrows_loops = List<Text>()
  for day in Day.all {
    play_greedily(tab)
    expect shown(tab, ".share") == "Week 5 · {day.title}"
    expect tab.is_focused(css(".outlook h2"))
    expect_saved(tab, greedy_save(5, day))
    if day == :thursday {
      expect final_scores(tab) == "1. Otto 51, 2. You 37, 2. Pip 37, 4. Mabel 30, 5. Wren 18"
    }

    if day == :friday { break }
    tomorrows_loops.push(shown(tab, ".outlook p"))
    tab.press("tab")
    tab.press("enter")
  }

  expect tomorrows_loops[1..] == [
    "On Wednesday, Pip will have one loop, and Wren will have three.",
    "On Thursday, you will have one loop, and Wren will have three.",
    "On Friday, Otto will have one loop, and Wren will have three.",
  ]
  expect shown(tab, ".outlook :is(h2, button)") == "You win the week! | Same week again"
  expect week_table(tab) == fridays_table
}

// A day's results, chart and pipes, and then the caption and the desks at each turn of its replay.
fn whole_ending(tab: BrowserTab) -> List<Text> {
  var seen = [shown(tab, ".results tr, .plot text, .pipe")].list()
  seen.push(tab.attribute(css(".clerk-you.lane-long .bore"), "d") else panic("there's no pipe"))
  seen.push(tab.attribute(css(".followed"), "points") else panic("there's no thread"))
  for turn in 1..=50 {
    tab.type("Turn", "{turn}")
    seen.push(shown(tab, ".wall-clock, .desk, .caption"))
  }

  seen
}

test "Tuesday is the same from Friday's ending as from its own, and the table stays Friday's" {
  set_time_limit(120s)
  tab = open_saved(greedy_save(5, :tuesday))
  expect week_table(tab) == [
    "1. Pip 34 46 – – – 10 80 1",
    "2. You 34 35 – – – 7 69 1",
    "3. Mabel 34 31 – – – 6 65 1",
    "4. Otto 34 9 – – – 5 43 1",
    "5. Wren 33 40 – – – 3 73 3",
  ]
  tuesday = whole_ending(tab)
  loops = tuesday.filter(turn => turn.contains("round the loop"))
  expect loops.count(turn => turn.contains("Wren kept")) == 3
  tab.close()

  later = open_saved(greedy_save(5, :friday))
  later.click("Tuesday")
  expect whole_ending(later) == tuesday
  expect week_table(later) == fridays_table
  expect shown(later, ".share, .outlook h2") == "Week 5 · Friday | You win the week!"
  expect_saved(later, greedy_save(5, :friday))
}

test "the arrow keys go through the finished days, and you still go on from the latest" {
  set_time_limit(120s)
  tab = open_saved(greedy_save(5, :wednesday))
  before = shown(tab, ".week")
  expect shown(tab, "[role=tab]") == "Monday | Tuesday | Wednesday"
  tab.focus("Wednesday")
  for (day, result) in [
    ("Tuesday", "Pip wins with 46 points"),
    ("Monday", "You, Pip, Mabel and Otto tie on 34 points"),
  ] {
    tab.press("left")
    expect tab.is_focused(day) and shown(tab, ".results h2") == result
    expect shown(tab, ".week") == before
  }

  tab.click("On to Thursday")
  expect shown(tab, ".share, .wall-clock") == "Week 5 · Thursday | Tick 0"
  expect_saved(tab, greedy_save(5, :thursday, moves: 0))
}

test "a replay that's running stops when you choose another day or go on" {
  set_time_limit(120s)
  tab = open_saved(greedy_save(5, :tuesday))
  tab.click("Watch")
  wait(6s)
  tab.click("Monday")
  wait(5s)
  expect shown(tab, ".play, .caption h3") == "Watch | Turn 50 of 50"
  tab.click("Watch")
  wait(6s)
  tab.click("On to Wednesday")
  wait(5s)
  expect shown(tab, ".share, .wall-clock, .clerk-pip .held")
    == "Week 5 · Wednesday | Tick 0 | 0 parcels"
}

test "the same week again asks nothing, and starts Monday with no day counted" {
  set_time_limit(120s)
  tab = open_saved(greedy_save(5, :friday))
  tab.click(each("Friday", "Tuesday"))
  tab.click("Same week again")
  for _ in 0..2 {
    expect shown(tab, ".share, .parcel .count, .lane-return_loop small")
      == "Week 5 · Monday | 4 letters | 3 tea tins | 2 books | 1 gem | Untouched · 2 left"
    tab.click("Week")
    expect week_table(tab).all(row => row.ends_with(" – – – – – 0 0 2"))
    expect week_table(tab).size == 5
    tab.reload()
  }
}

test "Monday is counted once in both tabs, when one goes on and the other moves" {
  set_time_limit(120s)
  first = open_saved(greedy_save(5, :monday))
  second = open_week(5)
  first.click("On to Tuesday")
  play_greedily(second, count: 1)
  for tab in [first, second] {
    tab.click("Week")
    expect shown(tab, ".share, .wall-clock") == "Week 5 · Tuesday | Tick 3"
    expect week_table(tab)[0] == "1. You 34 – – – – 5 34 1"
  }
}
