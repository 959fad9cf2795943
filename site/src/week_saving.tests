// Starting, linking to and saving a week, in one tab or several.
import test_tabs { BrowserTab, css, open_blank_tab, open_tab, wait }
import ./rules/saved { SavedGame }
import ./rules/week { Day }
import ./testing/opening { expect_saved, open_saved, open_week, skip_frames, store_save }
import ./testing/playing { agree_to_replace, play_greedily, send, wait_for_turn }
import ./testing/reading { final_scores, shown }
import ./testing/saves { greedy_save, office_seven_after, with_damaged_tuesday }

with test_tabs

const mondays_ending = "Week 5 · Monday | You, Pip, Mabel and Otto tie on 34 points"
const question = "dialog :is(h2, p, button)"

test "a week's link opens Monday in its first office, and the toolbar copies it" {
  (number, parcels) = each(
    (5, "4 letters | 3 tea tins | 2 books | 1 gem"),
    (19_999, "3 letters | 1 tea tin | 1 book | 2 plants | 3 gems"),
  )
  tab = open_week(number)
  expect shown(tab, ".share, .parcel .count") == "Week {number} · Monday | {parcels}"
  expect shown(tab, ".lane-return_loop small") == "Untouched · 2 left"
  tab.click("Week {number} · Monday")
  expect tab.copied()?.ends_with("/?week={number}") == true
  expect tab.is_visible("Link copied. It gives a friend the same five offices and deals.")
}

test "a bad week number is ignored, a good one beats an office, and neither touches the save" {
  tab = open_blank_tab()
  old_save = `{"office":7,"moves":[{"keep":"letter","lane":"short"},{"keep":"tea","lane":"short"}]}`
  tab.store(:local, "game", old_save)
  for (address, expected) in [
    ("/", "No. 7 | Tick 12"),
    ("/?week=5", "Week 5 · Monday | Tick 0"),
    ("/?week=1", "Week 1 · Monday | Tick 0"),
    ("/?week=0", "No. 7 | Tick 12"),
    ("/?week=20000", "No. 7 | Tick 12"),
    ("/?week=x", "No. 7 | Tick 12"),
    ("/?week=5&office=8", "Week 5 · Monday | Tick 0"),
    ("/?week=5&office=7", "Week 5 · Monday | Tick 0"),
    ("/?week=0&office=8", "No. 8 | Tick 0"),
  ] {
    tab.visit(address)
    expect shown(tab, ".share, .wall-clock") == expected
    expect tab.stored(:local, "game") == old_save
  }
}

test "a link opens your saved week only if it's that week, and never for one of its offices" {
  saved = greedy_save(5, :tuesday, moves: 1)
  tab = open_saved(saved)
  for (address, expected) in [
    ("/?week=5", "Week 5 · Tuesday | 1 parcel | Untouched · 0 left"),
    ("/?week=6", "Week 6 · Monday | 0 parcels | Untouched · 2 left"),
    ("/?office=22", "No. 22 | 0 parcels | Untouched · 2 left"),
    ("/?office=5", "No. 5 | 0 parcels | Untouched · 2 left"),
  ] {
    tab.visit(address)
    expect shown(tab, ".share, .clerk-you .held, .lane-return_loop small") == expected
    expect_saved(tab, saved)
  }
}

test "a week's first move asks before it replaces a game, even one in Monday's office" {
  game = each(office_seven_after(2), SavedGame { ..greedy_save(5, :monday, moves: 1), week: none })
  tab = open_saved(game)
  tab.visit("/?week=5")
  send(tab, :gem, :return_loop)
  expect shown(tab, question)
    == "Replace your unfinished game in office {game.office}? | Only one game can be saved. | Go to that game | Keep that game | Replace it"
  expect_saved(tab, game)
  agree_to_replace(tab)
  expect_saved(tab, greedy_save(5, :monday, moves: 1))
}

test "New week starts a Monday that a reload keeps, and New game a single game again" {
  set_time_limit(120s)
  tab = open_tab(each("/", "/?office=8", "/?week=5"))
  tab.set_storage_full(each(false, true))
  for (button, start) in [("New week", "Week "), ("New week", "Week "), ("New game", "No. ")] {
    before = shown(tab, ".share")
    tab.click(button)
    started = shown(tab, ".share")
    expect started != before and started.starts_with(start)
    expect started.ends_with(" · Monday") == (button == "New week")
    tab.reload()
    expect shown(tab, ".share, .wall-clock") == "{started} | Tick 0"
  }
}

test "both buttons ask before an unfinished game or week is left, and only then" {
  set_time_limit(120s)
  (saved, asked) = each(
    (office_seven_after(2), "Leave this game unfinished?"),
    (greedy_save(5, :monday, moves: 0), ""),
    (greedy_save(5, :monday, moves: 1), "Leave this week unfinished?"),
    (greedy_save(5, :monday), "Leave this week unfinished?"),
    (greedy_save(5, :tuesday, moves: 0), "Leave this week unfinished?"),
    (greedy_save(5, :friday, moves: 3), "Leave this week unfinished?"),
    (greedy_save(5, :friday), ""),
  )
  tab = open_saved(saved)
  (button, before) = (each("New game", "New week"), shown(tab, ".share"))
  tab.click(button)
  expect shown(tab, "dialog h2") == asked
  if asked != "" {
    tab.click("Keep playing")
    expect_saved(tab, saved)
    tab.click(button)
    tab.click("Leave it")
  }

  tab.reload()
  expect shown(tab, ".share") != before and shown(tab, ".clerk-you .held") == "0 parcels"
}

test "a move in a linked office asks before it replaces a week that's between days" {
  set_time_limit(120s)
  tab = open_saved(greedy_save(5, :monday))
  tab.visit("/?office=22")
  send(tab, :gem, :return_loop)
  expect shown(tab, question)
    == "Replace your unfinished week 5? | Only one game or week can be saved. | Go to that week | Keep that week | Replace it"
  expect tab.is_focused("Keep that week")
  tab.click("Go to that week")
  tab.reload()
  expect shown(tab, ".share, .results h2") == mondays_ending

  tab.visit("/?office=22")
  skip_frames(tab)
  send(tab, :gem, :return_loop)
  agree_to_replace(tab)
  wait_for_turn(tab)
  play_greedily(tab)
  expect shown(tab, ".share") == "No. 22"
  expect final_scores(tab) == "1. Pip 46, 2. Wren 39, 3. You 36, 4. Mabel 31, 5. Otto 18"
}

test "going on asks before it replaces what another tab has saved" {
  tab = open_saved(greedy_save(5, :monday))
  other = each(office_seven_after(2), greedy_save(16, :monday))
  store_save(tab, other)
  tab.click("On to Tuesday")
  tab.press("escape")
  expect shown(tab, ".share, .results h2") == mondays_ending
  expect_saved(tab, other)
  tab.click("On to Tuesday")
  agree_to_replace(tab)
  expect_saved(tab, greedy_save(5, :tuesday, moves: 0))
}

const second_turn = "Week 5 · Tuesday | Tick 3 | 1 parcel | Canister C is at your desk"

fn whereabouts(tab: BrowserTab) -> Text {
  shown(tab, ".share, .wall-clock, .clerk-you .held, .tray h2")
}

test "another tab in the same week follows, and a single game in today's office doesn't" {
  first = open_saved(greedy_save(5, :monday))
  (second, single) = (open_week(5), open_tab("/?office=22"))
  first.click("On to Tuesday")
  send(first, :gem, :return_loop)
  wait_for_turn(first)
  expect whereabouts(first) == second_turn and whereabouts(second) == second_turn
  expect whereabouts(single) == "No. 22 | Tick 0 | 0 parcels | Canister A is at your desk"
  expect_saved(first, greedy_save(5, :tuesday, moves: 1))
}

test "going on in a tab that was frozen catches up, and neither skips a day nor loses a move" {
  tab = open_saved(greedy_save(5, :monday))
  (ahead, expected) = each(
    (greedy_save(5, :tuesday, moves: 0), "Week 5 · Tuesday | 0 parcels"),
    (greedy_save(5, :tuesday, moves: 1), "Week 5 · Tuesday | 1 parcel"),
    (greedy_save(5, :thursday, moves: 2), "Week 5 · Thursday | 2 parcels"),
  )
  store_save(tab, ahead, is_heard: false)
  tab.click("On to Tuesday")
  wait(5s)
  expect shown(tab, ".share, .clerk-you .held") == expected
  expect_saved(tab, ahead)
}

test "a tab that was frozen during a day can't play that day differently once it has ended" {
  tab = open_saved(greedy_save(5, :monday, moves: 0))
  ahead = greedy_save(5, each(Day.monday, Day.tuesday))
  store_save(tab, ahead, is_heard: false)
  send(tab, :letter, :long)
  expect tab.count(css(".results")) == 1
  expect_saved(tab, ahead)
}

test "a saved week with an illegal move opens just before it, and plays on from there" {
  tab = open_saved(with_damaged_tuesday(moves => moves[1].lane = :return_loop))
  expect whereabouts(tab) == second_turn
  expect tab.count(css(".shelf .filled")) == 1 and tab.count(css(".shelf .kind-gem .filled")) == 1
  play_greedily(tab, count: 1)
  expect_saved(tab, greedy_save(5, :tuesday, moves: 2))
}

test "a week goes on while the storage is full, and is saved whole once there's room" {
  tab = open_saved(greedy_save(5, :monday))
  tab.set_storage_full(true)
  tab.click("On to Tuesday")
  play_greedily(tab, count: 1)
  tab.set_storage_full(false)
  play_greedily(tab, count: 1)
  expect_saved(tab, greedy_save(5, :tuesday, moves: 2))
}

test "a week's first move is saved in just this form" {
  tab = open_week(5)
  for key in ["g", "4"] { tab.press(key) }
  expect tab.stored(:local, "game")
    == `{"office":21,"moves":[{"keep":"gem","lane":"return_loop"}],"week":{"number":5,"earlier_days":[]}}`
}

test "a saved week needs no list of earlier days" {
  tab = open_blank_tab()
  save = `{"office":21,"moves":[{"keep":"gem","lane":"return_loop"}],"week":{"number":5}}`
  tab.store(:local, "game", save)
  tab.visit("/")
  expect shown(tab, ".share, .wall-clock, .clerk-you .held")
    == "Week 5 · Monday | Tick 2 | 1 parcel"
}

test "a saved week needs no moves, and is played in its own office whatever the save says" {
  tab = open_blank_tab()
  tab.store(:local, "game", `{"office":1,"week":{"number":5}}`)
  tab.visit("/")
  expect shown(tab, ".share, .wall-clock, .parcel .count")
    == "Week 5 · Monday | Tick 0 | 4 letters | 3 tea tins | 2 books | 1 gem"
}
