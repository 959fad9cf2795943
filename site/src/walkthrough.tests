// Most of the page tests play office 1, and follow this game. Their figures were worked out by
// hand from its fifty turns.
import json
import test_tabs { BrowserTab, becomes_true, css, open_blank_tab, open_tab, wait }
import ./rules/network { Clerk, Lane }
import ./rules/saved { SavedGame }
import ./rules/turns { Move }

// Each is what you keep, and the lane that you send the rest down.
const moves: List<(Text, Text)> = [
  ("letter", "short"),         // A at tick 0
  ("letter", "return_loop"),   // D at tick 4
  ("letter", "long"),          // C at tick 5
  ("tea tin", "return_loop"),  // E at tick 11
  ("letter", "middle"),        // D at tick 13
  ("letter", "middle"),        // A at tick 19
  ("letter", "middle"),        // C at tick 20
  ("tea tin", "middle"),       // E at tick 20
  ("tea tin", "middle"),       // B at tick 27
]

// A game in office 7. Your short tube there goes to Pip, and the eighth move is a last parcel.
const nine_moves: List<Move> = [
  Move { keep: :letter, lane: :short },
  Move { keep: :tea, lane: :short },
  Move { keep: :tea, lane: :short },
  Move { keep: :letter, lane: :short },
  Move { keep: :letter, lane: :short },
  Move { keep: :letter, lane: :short },
  Move { keep: :tea, lane: :short },
  Move { keep: :tea, lane: none },
  Move { keep: :plant, lane: :short },
]

pub fn office_seven_after(count: Int) -> SavedGame {
  SavedGame { office: 7, moves: nine_moves[..count].list() }
}

pub fn open_office(number: Int = 1) -> BrowserTab {
  tab = open_tab("/?office={number}")
  tab.set_frame_rate(4)
  tab
}

pub fn open_week(number: Int) -> BrowserTab {
  tab = open_tab("/?week={number}")
  tab.set_frame_rate(4)
  tab
}

pub fn send(tab: BrowserTab, keep: Str, lane: Str) {
  tab.click("Keep a {keep}")
  tab.click(css(".mouth.lane-{lane}"))
}

pub fn open_saved(game: SavedGame) -> BrowserTab {
  tab = open_blank_tab()
  tab.store(:local, "game", json.encode(game))
  tab.visit("/")
  tab.set_frame_rate(4)
  tab
}

pub fn expect_saved(tab: BrowserTab, game: SavedGame) {
  expect tab.stored(:local, "game") == json.encode(game)
}

pub fn agree_to_replace(tab: BrowserTab) {
  wait(1500ms)
  tab.click("Replace it")
}

pub fn make_move(tab: BrowserTab, move: Move) {
  if move.lane is some(lane) { send(tab, move.keep.one, lane.name) } else { tab.click("Keep it") }
}

pub fn wait_for_turn(tab: BrowserTab) {
  expect becomes_true(60s, () => tab.count(css(".tray.open, .results")) > 0)
}

// Makes the moves from `from` up to `to`, and waits for the next turn or for the end.
pub fn play(tab: BrowserTab, from: Int, to: Int) {
  for (keep, lane) in moves[from..to] {
    send(tab, keep, lane)
    wait_for_turn(tab)
  }
}

// Plays that many moves, or to the end of the game, by the keys and from what the page shows. It
// keeps the leftmost parcel that adds the most, and uses the loop if it can, or else tube 1.
pub fn play_greedily(tab: BrowserTab, count: Int = 50) {
  for _ in 0..count {
    gains = tab.texts(css(".parcel .gain")).filter_map(gain => gain.replace("−", "-").to_int())
    best = gains.find(gains.max() else return) else panic("no parcel is best")
    kind = tab.texts(css(".parcel .count"))[best].words().list()[1].first_bytes(1)
    is_last = tab.count(css(".mouth")) == 0
    tab.press(kind)
    if not is_last {
      tab.press(if tab.is_disabled(css(".mouth.lane-return_loop")) { "1" } else { "4" })
    }

    wait_for_turn(tab)
  }
}

pub fn after_moves(count: Int) -> BrowserTab {
  tab = open_office()
  play(tab, 0, count)
  tab
}

// The text of everything that matches, with a bar between one and the next.
pub fn shown(tab: BrowserTab, selector: Str) -> Text { tab.texts(css(selector)).join(" | ") }

// The pipes that are lit, in the order of their senders' desks.
pub fn lit(tab: BrowserTab) -> Text {
  Clerk.all
    .flat_map(clerk => Lane.all.map(lane => css(".pipe.lit.clerk-{clerk.name}.lane-{lane.name}")))
    .filter(pipe => tab.count(pipe) > 0)
    .map(pipe => tab.name_of(pipe))
    .join(" | ")
}

// Each row has a place, a clerk, five days' points, merits, total points and today's loops.
pub fn week_table(tab: BrowserTab) -> List<Text> { tab.texts(css(".week-table tbody tr")) }

// The owner's phone, with `game` saved.
pub fn open_phone(address: Str, game: SavedGame? = none) -> BrowserTab {
  tab = open_blank_tab()
  tab.add_touch_screen()
  tab.resize(390, 664)
  if game is some(saved) { tab.store(:local, "game", json.encode(saved)) }
  tab.visit(address)
  tab
}

// How far down the page has been scrolled.
pub fn scrolled(tab: BrowserTab) -> F64 { -tab.bounding_box(css("html")).y }
