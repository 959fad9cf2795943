// A single game is kept through a reload, in one tab or several.
import json
import test_tabs { css, open_blank_tab, open_tab, wait }
import ./testing/opening { expect_saved, open_office, open_saved }
import ./testing/playing { make_move, send, wait_for_turn }
import ./testing/reading { shown }
import ./testing/saves { cut_to, drawn_game, office_seven_after }
import ./testing/walkthrough { after_moves, play }

with test_tabs

test "a reload while the canisters are moving resumes at your next turn" {
  tab = after_moves(2)
  send(tab, :letter, :long)
  tab.reload()
  expect shown(tab, ".wall-clock, .total") == "Tick 11 | 11 points"
  tab.visit("/")
  expect shown(tab, ".share, .total") == "No. 1 | 11 points"
}

test "in drawn games, a move is saved at once, and a reload shows what the page had played out" {
  set_time_limit(120s)
  seed = each(0..10)
  whole = drawn_game(seed)

  // These run from a game's first move to its last.
  at = (whole.moves.size - 1) * seed / 9
  tab = open_saved(cut_to(whole, at))
  make_move(tab, whole.moves[at])
  saved = cut_to(whole, at + 1)
  expect_saved(tab, saved)

  wait_for_turn(tab)
  expect shown(tab, ".wall-clock") == "Tick {saved.restore().game.now}"
  played_out = (tab.screen(), shown(tab, "svg text"))
  tab.reload()
  expect (tab.screen(), shown(tab, "svg text")) == played_out
}

test "a finished game is kept, and its deal can be tried again" {
  set_time_limit(120s)
  tab = after_moves(9)
  tab.reload()
  tab.click("Watch")
  wait(6s)
  tab.click("Same deal again")
  wait(5s)
  expect shown(tab, ".desk .held") == ["0 parcels"; 5].join(" | ")
  expect shown(tab, ".parcel .count") == "3 letters | 2 tea tins | 3 books | 2 clocks"
}

test "two tabs on one office play the same game" {
  (first, second) = (open_office(1), open_office(1))
  second.click("Keep a clock")
  play(first, 0, 2)
  play(second, 2, 3)
  expect shown(first, ".wall-clock, .total") == "Tick 11 | 11 points"
}

test "a tab that's still playing out the rivals doesn't move for you when another gets ahead" {
  (first, second) = (open_office(1), open_office(1))
  send(first, :letter, :short)

  // The first tab is waiting for Pip, for a later rival, or for a tick.
  wait(each(100ms, 700ms, 1500ms))
  send(second, :letter, :return_loop)
  wait(20s)
  for tab in [first, second] {
    expect shown(tab, ".wall-clock, .clerk-you .held, .tray h2")
      == "Tick 5 | 2 parcels | Canister C is at your desk"
  }
}

test "a saved game with an impossible move resumes before it" {
  tab = open_office(1)
  moves = `[{"keep":"letter","lane":"short"},{"keep":"clock","lane":"short"}]`
  tab.store(:local, "game", `{"office":1,"moves":` + moves + "}")
  tab.reload()
  expect shown(tab, ".wall-clock, .total") == "Tick 4 | 1 point"
}

test "a first visit's office stays until you choose another" {
  tab = open_tab("/")
  deal = shown(tab, ".share, .parcel .count")
  for _ in 0..2 {
    tab.reload()
    expect shown(tab, ".share, .parcel .count") == deal
  }

  tab.close()
  later = open_tab("/")
  expect shown(later, ".share, .parcel .count") == deal
  later.click("New game")
  expect later.count(css("dialog")) == 0 and shown(later, ".share, .parcel .count") != deal
}

type Stored = nothing | unreadable | unstarted | finished

fn text_of(stored: Stored) -> Text? {
  match stored {
    :nothing => none
    :unreadable => `{"office":"seven"}`
    :unstarted => json.encode(office_seven_after(0))
    :finished => json.encode(office_seven_after(9))
  }
}

test "however you came to an office, a reload shows it again, and opening it replaces no save" {
  set_time_limit(120s)
  (stored, is_full) = (each(Stored.all), each(false, true))
  tab = open_blank_tab()
  tab.store(:local, "game", text_of(stored))
  tab.set_storage_full(is_full)
  tab.visit(each("/", "/?office=tea", "/?office=8"))
  if stored != :nothing { expect tab.stored(:local, "game") == text_of(stored) }
  for _ in 0..2 {
    office = shown(tab, ".share, .wall-clock, .parcel .count")
    tab.reload()
    expect shown(tab, ".share, .wall-clock, .parcel .count") == office
    tab.click("New game")
  }
}

test "the game plays on while the storage is full, and is saved once there's room" {
  tab = after_moves(1)
  tab.set_storage_full(true)
  play(tab, 1, 4)
  expect shown(tab, ".clerk-you .held") == "4 parcels"
  tab.set_storage_full(false)
  play(tab, 4, 5)
  tab.reload()
  expect shown(tab, ".clerk-you .held") == "5 parcels"
}
