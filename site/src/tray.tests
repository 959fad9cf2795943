// What the tray shows of an open canister, and making a move by clicks.
import test_tabs { css, wait }
import ./testing/opening { open_office }
import ./testing/playing { send, wait_for_turn }
import ./testing/reading { shown }
import ./testing/walkthrough { after_moves, play }

with test_tabs

test "the first canister shows its parcels, their worth and where each tube goes" {
  tab = open_office(1)
  expect shown(tab, ".parcel .count") == "3 letters | 2 tea tins | 3 books | 2 clocks"
  expect shown(tab, ".parcel .gain") == "+1 | +1 | +2 | +3"
  expect shown(tab, ".mouth strong")
    == "Pip · 1 tick | Mabel · 3 ticks | Wren · 4 ticks | Loop · 9 ticks"
  expect shown(tab, ".mouth small")
    == "Back in 7 at best | Back in 8 at best | Back in 7 at best | Untouched · 2 left"
}

test "you can change your mind, and send by clicking your own pipe but nobody else's" {
  tab = open_office(1)
  tab.click("Keep a letter")
  tab.click("Keep a clock")
  tab.click(css(".pipe.clerk-pip.lane-long text"))
  tab.click(css(".pipe.clerk-you.lane-middle text"))
  expect shown(tab, ".news") == "You kept a clock from A, and sent the rest to Mabel."
  expect shown(tab, ".forecast") == "Nothing is on its way to you yet."
}

test "a second click on a pipe doesn't move for the next clerk" {
  tab = open_office(1)
  tab.click("Keep a clock")
  tab.double_click(css(".pipe.clerk-you.lane-return_loop text"))
  expect shown(tab, ".desk .held") == "1 parcel | 0 parcels | 0 parcels | 0 parcels | 0 parcels"
  expect shown(tab, ".forecast") == "Canister A reaches you in 9 ticks."
}

test "the tray says what happened to a canister while it was away" {
  tab = after_moves(3)
  expect shown(tab, ".news") == "It's new to you. Pip, Mabel and Otto opened it first."
  play(tab, 3, 4)
  expect shown(tab, ".wall-clock, .news") == "Tick 13 | It's back from your loop, untouched."
  expect shown(tab, ".parcel .count") == "1 letter | 1 tea tin | 3 books | 2 plants | 1 gem"
  expect tab.is_disabled(css(".mouth.lane-return_loop"))
  play(tab, 4, 5)
  expect shown(tab, ".news") == "Since you sent it, Pip (×2) and Wren took 1 book and 2 clocks."
}

test "a parcel that would win a seal says so" {
  tab = after_moves(2)
  expect shown(tab, ".parcel:has(.seal) .gain") == "+8"
}

test "two canisters that reach you together are opened in order, each with a fresh choice" {
  tab = after_moves(6)
  expect shown(tab, ".wall-clock, .tray h2") == "Tick 20 | Canister C is at your desk"
  send(tab, :tea, :middle)
  expect shown(tab, ".forecast") == "Canister E is in the queue."
  wait(1s)
  expect shown(tab, ".wall-clock, .tray h2") == "Tick 20 | Canister E is at your desk"
  expect tab.count(css(".parcel[aria-pressed=false]")) == 3
}

test "the last parcel in a canister is kept without choosing a tube" {
  set_time_limit(120s)
  tab = open_office(1)
  for _ in 0..8 {
    tab.click(css(".parcel:first-child"))
    tab.click(css(".mouth.lane-middle"))
    wait_for_turn(tab)
  }

  expect tab.count(css(".mouth")) == 0
  emptied = tab.count(css(".emptied"))
  tab.click("Keep it")
  expect shown(tab, ".clerk-you .held") == "9 parcels"
  expect tab.count(css(".emptied")) == emptied + 1
}
