// Makes your moves on the page.
import test_tabs { BrowserTab, becomes_true, css, wait }
import ../rules/network { Lane }
import ../rules/parcels { Kind }
import ../rules/turns { Move }

pub fn send(tab: BrowserTab, keep: Kind, lane: Lane) {
  tab.click("Keep a {keep.one}")
  tab.click(css(".mouth.lane-{lane.name}"))
}

pub fn make_move(tab: BrowserTab, move: Move) {
  if move.lane is some(lane) { send(tab, move.keep, lane) } else { tab.click("Keep it") }
}

pub fn wait_for_turn(tab: BrowserTab) {
  expect becomes_true(60s, () => tab.count(css(".tray.open, .results")) > 0)
}

// After each move, this waits for your next turn or for the end.
pub fn make_moves(tab: BrowserTab, moves: [Move]) {
  for move in moves {
    make_move(tab, move)
    wait_for_turn(tab)
  }
}

// Plays that many moves, or to the end of the game, by the keys and from what the page shows. It
// keeps the leftmost parcel that adds the most, and uses the loop if it can, or else tube 1.
// It shares no code with `greedy_move`, so that each checks the other.
pub fn play_greedily(tab: BrowserTab, count: Int = 50) {
  for _ in 0..count {
    gains = tab.texts(css(".parcel .gain")).filter_map(gain => gain.replace("−", "-").to_int())
    best = gains.find(gains.max() else return) else panic("no parcel is best")
    kind = tab.texts(css(".parcel .count"))[best].words().list()[1].first_bytes(1)
    is_last = tab.count(css(".mouth")) == 0
    tab.press(kind)
    if not is_last {
      tab.press(if tab.is_disabled(css(".mouth.lane-return_loop")) { "1" } else { "4" })
    }

    wait_for_turn(tab)
  }
}

pub fn agree_to_replace(tab: BrowserTab) {
  wait(1500ms)
  tab.click("Replace it")
}
