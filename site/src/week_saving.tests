// A week is kept through a reload, in one tab or several.
import test_tabs { BrowserTab, css, open_blank_tab, open_tab, wait }
import ./rules/week { Day }
import ./testing/opening { expect_saved, open_saved, open_week, store_save }
import ./testing/playing { play_greedily, send, wait_for_turn }
import ./testing/reading { shown }
import ./testing/saves { greedy_save, with_damaged_tuesday }

with test_tabs

test "New week starts a Monday that a reload keeps, and New game a single game again" {
  set_time_limit(120s)
  tab = open_tab(each("/", "/?office=8", "/?week=5"))
  tab.set_storage_full(each(false, true))
  for (button, start) in [("New week", "Week "), ("New week", "Week "), ("New game", "No. ")] {
    before = shown(tab, ".share")
    tab.click(button)
    started = shown(tab, ".share")
    expect started != before and started.starts_with(start)
    expect started.ends_with(" · Monday") == (button == "New week")
    tab.reload()
    expect shown(tab, ".share, .wall-clock") == "{started} | Tick 0"
  }
}

const second_turn = "Week 5 · Tuesday | Tick 3 | 1 parcel | Canister C is at your desk"

fn whereabouts(tab: BrowserTab) -> Text {
  shown(tab, ".share, .wall-clock, .clerk-you .held, .tray h2")
}

test "another tab in the same week follows, and a single game in today's office doesn't" {
  first = open_saved(greedy_save(5, :monday))
  (second, single) = (open_week(5), open_tab("/?office=22"))
  first.click("On to Tuesday")
  send(first, :gem, :return_loop)
  wait_for_turn(first)
  expect whereabouts(first) == second_turn and whereabouts(second) == second_turn
  expect whereabouts(single) == "No. 22 | Tick 0 | 0 parcels | Canister A is at your desk"
  expect_saved(first, greedy_save(5, :tuesday, moves: 1))
}

test "going on in a tab that was frozen catches up, and neither skips a day nor loses a move" {
  tab = open_saved(greedy_save(5, :monday))
  (ahead, expected) = each(
    (greedy_save(5, :tuesday, moves: 0), "Week 5 · Tuesday | 0 parcels"),
    (greedy_save(5, :tuesday, moves: 1), "Week 5 · Tuesday | 1 parcel"),
    (greedy_save(5, :thursday, moves: 2), "Week 5 · Thursday | 2 parcels"),
  )
  store_save(tab, ahead, is_heard: false)
  tab.click("On to Tuesday")
  wait(5s)
  expect shown(tab, ".share, .clerk-you .held") == expected
  expect_saved(tab, ahead)
}

test "a tab that was frozen during a day can't play that day differently once it has ended" {
  tab = open_saved(greedy_save(5, :monday, moves: 0))
  ahead = greedy_save(5, each(Day.monday, Day.tuesday))
  store_save(tab, ahead, is_heard: false)
  send(tab, :letter, :long)
  expect tab.count(css(".results")) == 1
  expect_saved(tab, ahead)
}

test "a saved week with an illegal move opens just before it, and plays on from there" {
  tab = open_saved(with_damaged_tuesday(moves => moves[1].lane = :return_loop))
  expect whereabouts(tab) == second_turn
  expect tab.count(css(".shelf .filled")) == 1 and tab.count(css(".shelf .kind-gem .filled")) == 1
  play_greedily(tab, count: 1)
  expect_saved(tab, greedy_save(5, :tuesday, moves: 2))
}

test "a week goes on while the storage is full, and is saved whole once there's room" {
  tab = open_saved(greedy_save(5, :monday))
  tab.set_storage_full(true)
  tab.click("On to Tuesday")
  play_greedily(tab, count: 1)
  tab.set_storage_full(false)
  play_greedily(tab, count: 1)
  expect_saved(tab, greedy_save(5, :tuesday, moves: 2))
}

test "a week's first move is saved in just this form" {
  tab = open_week(5)
  for key in ["g", "4"] { tab.press(key) }
  expect tab.stored(:local, "game")
    == `{"office":21,"moves":[{"keep":"gem","lane":"return_loop"}],"week":{"number":5,"earlier_days":[]}}`
}

test "a saved week needs no list of earlier days" {
  tab = open_blank_tab()
  save = `{"office":21,"moves":[{"keep":"gem","lane":"return_loop"}],"week":{"number":5}}`
  tab.store(:local, "game", save)
  tab.visit("/")
  expect shown(tab, ".share, .wall-clock, .clerk-you .held")
    == "Week 5 · Monday | Tick 2 | 1 parcel"
}

test "a saved week needs no moves, and is played in its own office whatever the save says" {
  tab = open_blank_tab()
  tab.store(:local, "game", `{"office":1,"week":{"number":5}}`)
  tab.visit("/")
  expect shown(tab, ".share, .wall-clock, .parcel .count")
    == "Week 5 · Monday | Tick 0 | 4 letters | 3 tea tins | 2 books | 1 gem"
}
