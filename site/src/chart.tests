// Where "Who took what" doesn't fit, it scrolls sideways to keep up with the replay.
import test_tabs { BrowserTab, css }
import ./rules/game { Game }
import ./rules/saved { SavedGame, Sitting }
import ./rules/week { played_greedily }
import ./walkthrough { open_phone, scrolled, shown }

with test_tabs

fn greedy_office_seven() -> SavedGame {
  SavedGame.of(Sitting { office: 7, game: played_greedily(Game(7)) })
}

// The five names are in the chart's frame, and so is the pick, to their right.
fn expect_shows(tab: BrowserTab, pick: Str) {
  frame = tab.bounding_box(css(".scroller"))
  box = tab.bounding_box(css(pick))
  expect box.x + box.width <= frame.x + frame.width + 0.5
  expect shown(tab, ".lane text") == "You | Pip | Mabel | Wren | Otto"
  for name in tab.bounding_boxes(css(".lane text")) {
    expect frame.x - 0.5 <= name.x and name.x + name.width <= box.x
  }
}

test "a phone's chart shows the last turn, and then each one that you step back to" {
  set_time_limit(120s)
  tab = open_phone("/", game: greedy_office_seven())
  expect shown(tab, ".results :is(.who, tbody strong)")
    == "1. Pip | 48 | 2. Mabel | 39 | 3. Otto | 32 | 4. Wren | 31 | 5. You | 22"
  expect shown(tab, ".caption h3") == "Turn 50 of 50"
  expect_shows(tab, ".pick.current.clerk-wren.kind-plant")

  tab.scroll_by(css("html"), 0.0, 400.0)
  before = scrolled(tab)
  for _ in 0..25 { tab.tap("Previous turn") }
  expect shown(tab, ".caption p") == "You kept a plant from C, and sent the rest to Pip."
  expect_shows(tab, ".pick.current.clerk-you.kind-plant")
  expect scrolled(tab) == before

  tab.resize(1366, 768)
  expect not tab.overflows_horizontally(css(".scroller"))
}
