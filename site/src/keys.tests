// Playing by the keyboard.
import test_tabs { css }
import ./rules/parcels { Kind }
import ./testing/opening { expect_saved, open_office, open_saved }
import ./testing/playing { send, wait_for_turn }
import ./testing/reading { final_scores, shown }
import ./testing/saves { cut_to, drawn_game, office_seven_after }

with test_tabs

test "a turn can be played by keys, which ignore a kind that isn't there" {
  tab = open_office(1)
  for key in ["b", "g", "3"] { tab.press(key) }
  expect shown(tab, ".news") == "You kept a book from A, and sent the rest to Wren."
}

test "keys don't play behind the rules, and your pick is still there afterward" {
  tab = open_office(1)
  tab.click("Keep a clock")
  tab.click("Rules")
  expect tab.is_visible("7 gems, from +3")
  tab.press("1")
  tab.press("escape")
  expect not tab.is_visible("7 gems, from +3")
  expect shown(tab, ".parcel[aria-pressed=true] .count") == "2 clocks"
}

test "a last parcel's own key keeps it, and no other key does" {
  tab = open_saved(office_seven_after(7))
  table_top = ".wall-clock, .tray h2, .parcel .count, .total"
  expect shown(tab, table_top) == "Tick 25 | Canister B is at your desk | 1 tea tin | 21 points"
  before = tab.screen()
  tab.press("g")
  expect tab.screen() == before
  tab.press("1")
  expect tab.is_visible("That's the last parcel, so there's nothing to send.")
  expect shown(tab, table_top) == "Tick 25 | Canister B is at your desk | 1 tea tin | 21 points"

  tab.press("t")
  wait_for_turn(tab)
  for _ in 0..2 {
    expect shown(tab, ".clerk-you .held, .tray h2, .parcel .count, .total")
      == "8 parcels | Canister C is at your desk | 2 plants | 25 points"
    expect shown(tab, ".whereabouts:nth-child(2) strong") == "Empty"
    tab.reload()
  }

  // C has only one kind in it, but its plants aren't a last parcel.
  tab.press("p")
  expect shown(tab, ".clerk-you .held, .parcel[aria-pressed=true] .count") == "8 parcels | 2 plants"
  tab.press("1")
  wait_for_turn(tab)
  expect final_scores(tab) == "1. Pip 48, 2. Otto 36, 3. Wren 33, 4. Mabel 30, 5. You 27"
}

test "the rules say that a last parcel's key keeps it" {
  tab = open_saved(office_seven_after(0))
  tab.click("Rules")
  expect tab.has_text(css(".help"), "last parcel needs no tube, so its own key keeps it at once.")
}

test "drawn games can be played to the end by the keys, and only a move's last key makes it" {
  set_time_limit(120s)
  whole = drawn_game(each(0..4))
  tab = open_saved(cut_to(whole, 0))
  for at, move in whole.moves {
    // A kind's key is its initial. The other kinds are tried first, as by someone who's undecided.
    kinds = Kind.all.filter(kind => kind != move.keep) + [move.keep]
    var presses: List<Text> = kinds.map(kind => "{kind.name.first_bytes(1)}")
    if move.lane is some(lane) { presses.push("{Int(lane) + 1}") }
    for pressed, key in presses {
      tab.press(key)
      made = if pressed == presses.size - 1 { at + 1 } else { at }
      expect_saved(tab, cut_to(whole, made))
    }

    wait_for_turn(tab)
  }

  expect tab.is_visible("Same deal again")
}
