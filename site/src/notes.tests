// The notebook's Canisters, Clues and Rivals pages.
import test_tabs { BrowserTab, css }
import ./rules/turns { Canister }
import ./testing/opening { open_office, open_saved }
import ./testing/reading { shown }
import ./testing/saves { office_seven_after }
import ./testing/walkthrough { after_moves, play }

with test_tabs

fn tokens(tab: BrowserTab, row: Str) -> Text? { tab.attribute(css("{row} .tokens"), "aria-label") }

test "the notebook tracks each canister, and shows only what you last saw in it" {
  tab = after_moves(4)
  expect shown(tab, ".whereabouts strong")
    == "Wren in 2 ticks | Otto in 3 ticks | Pip in 1 tick | With you | You in 7 ticks"
  expect shown(tab, ".whereabouts small")
    == "7 of these are left: | It holds 7 unseen. | 7 of these are left: | It holds: | It holds:"

  // Pip has taken both clocks by now, but you can't know that.
  expect tokens(tab, ".whereabouts:first-child") == "2 letters, 2 tea tins, 3 books and 2 clocks"
  expect tokens(tab, ".whereabouts:last-child") == "1 tea tin, 2 plants and 3 gems"
}

test "the Canisters page counts ticks and parcels in plain words" {
  (moves, canister, expected) = each(
    (2, Canister.a, "Pip in 5 ticks | 7 of these are left:"),
    (2, Canister.c, "With you | It holds:"),
    (2, Canister.e, "You in 1 tick | It holds 6 unseen."),
    (7, Canister.e, "Wren in 3 ticks | 1 of these is left:"),
  )
  tab = open_saved(office_seven_after(moves))
  row = ".whereabouts:nth-child({Int(canister) + 1})"
  expect shown(tab, "{row} strong, {row} small") == expected
}

test "the rivals' parcels stay hidden until a canister comes back from them" {
  tab = after_moves(4)
  expect tab.count(css(".desk:not(.clerk-you) .chip-on-desk")) == 0
  expect shown(tab, ".desk.clerk-you .chip-on-desk") == "3 | 1"
  play(tab, 4, 5)

  // Pip signed twice and Wren once for two clocks and a book, so Pip must have a clock.
  expect shown(tab, ".desk.clerk-pip .kind-clock, .desk.clerk-wren .kind-clock") == "1 | ?"
  tab.click("Rivals")
  expect tab.texts(css(".inference")) == [
    "Has at least 1 clock. May have books.",
    "Nothing to go on yet.",
    "May have clocks.",
    "Nothing to go on yet.",
  ]
}

test "the clues are listed with the newest first" {
  tab = open_office(1)
  tab.click("Clues")
  expect tab.has_text(css(".under"), "When a canister comes back")
  play(tab, 0, 6)
  expect shown(tab, ".finding")
    == "By tick 20, Pip, Wren and Otto took | By tick 19, Pip (×2) and Wren took"
  expect tokens(tab, ".clues li:first-child") == "2 plants and 1 gem"
}

test "the Rivals page gives each rival's parcels and tubes, as well as their habit" {
  tab = open_saved(office_seven_after(2))
  tab.click("Rivals")
  expect tab.texts(css(".rival .tubes")) == [
    "6 parcels. Tubes, in ticks: you 3, Otto 4, Wren 5, loop 8.",
    "3 parcels. Tubes, in ticks: Wren 1, Pip 2, Otto 4, loop 8.",
    "2 parcels. Tubes, in ticks: Mabel 1, Otto 2, you 3, loop 8.",
    "4 parcels. Tubes, in ticks: you 2, Mabel 3, Pip 5, loop 8.",
  ]
  expect shown(tab, ".rival:first-child :is(strong, small, .inference)")
    == "Pip | Favors his quickest tube. | Nothing to go on yet."
}
