import test_tabs { css }
import ./rules/parcels { Kind }
import ./testing/opening { expect_saved, open_saved }
import ./testing/playing { send, wait_for_turn }
import ./testing/reading { final_scores, shown }
import ./testing/saves { cut_to, drawn_game, office_seven_after }

with test_tabs

test "a last parcel's own key keeps it, and no other key does" {
  tab = open_saved(office_seven_after(7))
  table_top = ".wall-clock, .tray h2, .parcel .count, .total"
  expect shown(tab, table_top) == "Tick 25 | Canister B is at your desk | 1 tea tin | 21 points"
  before = tab.screen()
  tab.press("g")
  expect tab.screen() == before
  tab.press("1")
  expect tab.is_visible("That's the last parcel, so there's nothing to send.")
  expect shown(tab, table_top) == "Tick 25 | Canister B is at your desk | 1 tea tin | 21 points"

  tab.press("t")
  wait_for_turn(tab)
  for _ in 0..2 {
    expect shown(tab, ".clerk-you .held, .tray h2, .parcel .count, .total")
      == "8 parcels | Canister C is at your desk | 2 plants | 25 points"
    expect shown(tab, ".whereabouts:nth-child(2) strong") == "Empty"
    tab.reload()
  }

  // C has only one kind in it, but its plants aren't a last parcel.
  tab.press("p")
  expect shown(tab, ".clerk-you .held, .parcel[aria-pressed=true] .count") == "8 parcels | 2 plants"
  tab.press("1")
  wait_for_turn(tab)
  expect final_scores(tab) == "1. Pip 48, 2. Otto 36, 3. Wren 33, 4. Mabel 30, 5. You 27"
}

test "a click on a last parcel only picks it, and the tubes' keys are still refused" {
  tab = open_saved(office_seven_after(7))
  tab.click("Keep a tea tin")
  tab.press(each("1", "2", "3", "4"))
  expect tab.is_visible("That's the last parcel, so there's nothing to send.")
  expect shown(tab, ".clerk-you .held, .parcel[aria-pressed=true] .count")
    == "7 parcels | 1 tea tin"
}

test "each tube's key says that there's nothing to send, before a last parcel is picked too" {
  tab = open_saved(office_seven_after(7))
  tab.press(each("1", "2", "3", "4"))
  expect shown(tab, ".notice") == "That's the last parcel, so there's nothing to send."
  expect shown(tab, ".clerk-you .held, .parcel[aria-pressed=true] .count") == "7 parcels"
}

test "the rules say that a last parcel's key keeps it" {
  tab = open_saved(office_seven_after(0))
  tab.click("Rules")
  expect tab.has_text(css(".help"), "last parcel needs no tube, so its own key keeps it at once.")
}

test "drawn games can be played to the end by the keys, and only a move's last key makes it" {
  set_time_limit(120s)
  whole = drawn_game(each(0..4))
  tab = open_saved(cut_to(whole, 0))
  for at, move in whole.moves {
    // A kind's key is its initial. The other kinds are tried first, as by someone who's undecided.
    kinds = Kind.all.filter(kind => kind != move.keep) + [move.keep]
    var presses: List<Text> = kinds.map(kind => "{kind.name.first_bytes(1)}")
    if move.lane is some(lane) { presses.push("{Int(lane) + 1}") }
    for pressed, key in presses {
      tab.press(key)
      made = if pressed == presses.size - 1 { at + 1 } else { at }
      expect_saved(tab, cut_to(whole, made))
    }

    wait_for_turn(tab)
  }

  expect tab.is_visible("Same deal again")
}
