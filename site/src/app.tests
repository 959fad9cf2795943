// The page as a whole. Each of its subjects has a file of tests beside this one.
import test_tabs
import ./testing/opening { open_office, open_saved }
import ./testing/playing { wait_for_turn }
import ./testing/reading { shown }
import ./testing/saves { greedy_save }

with test_tabs

test "clicking and reloading at random breaks nothing" {
  set_time_limit(120s)
  open_office(1).run_random_steps(60)
}

test "clicking and reloading at random between days breaks nothing" {
  set_time_limit(120s)
  open_saved(greedy_save(5, :thursday)).run_random_steps(60)
}

test "the example in README.md runs as shown" {
  tab = open_office(1)
  expect shown(tab, ".parcel .count") == "3 letters | 2 tea tins | 3 books | 2 clocks"
  expect shown(tab, ".mouth.lane-return_loop strong") == "Loop · 9 ticks"
  for (tick, canister, gain, keys, sent, total) in [
    (0, "A", "+1", ["l", "1"], "to Pip.", "1 point"),
    (4, "D", "+2", ["l", "4"], "round the loop.", "3 points"),
    (5, "C", "+8", ["l", "3"], "to Wren.", "11 points"),
    (11, "E", "+1", ["t", "4"], "round the loop.", "12 points"),
  ] {
    expect shown(tab, ".wall-clock, .tray h2")
      == "Tick {tick} | Canister {canister} is at your desk"
    tab.press(keys[0])
    expect shown(tab, ".parcel[aria-pressed=true] .gain") == gain
    tab.press(keys[1])
    expect shown(tab, ".news").ends_with(sent) and shown(tab, ".shelf .total") == total
    wait_for_turn(tab)
  }

  expect shown(tab, ".wall-clock, .tray h2, .news, .lane-return_loop small")
    == "Tick 13 | Canister D is at your desk | It's back from your loop, untouched. | Untouched · 0 left"
}
