// The notice that says why a move was refused is in view, and in nobody's way.
import test_tabs { BrowserTab, css, wait }
import ./walkthrough { open_phone, play_greedily, shown }

with test_tabs

const pick_first = "Pick a parcel to keep first."
const no_loops = "You've used up your loops."

// The parcels, and the tubes or "Keep it".
const controls = ".tray button"

// The whole box that floats over the page, and not just its words.
fn notice(reason: Str) -> Text { css("[popover]", showing: reason) }

fn expect_in_the_clear(tab: BrowserTab, reason: Str, size: (Int, Int) = (390, 664)) {
  expect tab.is_visible(reason)
  box = tab.bounding_box(notice(reason))
  expect 0.0 <= box.x and box.x + box.width <= F64(size.0)
  expect 0.0 <= box.y and box.y + box.height <= F64(size.1)
  expect tab.bounding_boxes(css(controls)).filter(control => control.overlaps(box)) == []
}

test "a tube that's tapped too soon says so, and can be tapped again once a parcel is picked" {
  set_time_limit(120s)
  tab = open_phone("/?office=7")
  tab.scroll_by(css("h1"), 0.0, 150.0)
  wait(1s)
  before = tab.bounding_boxes(css(controls))
  tab.tap(css(".mouth.lane-return_loop"))
  expect_in_the_clear(tab, pick_first)
  expect before.size == 9 and tab.bounding_boxes(css(controls)) == before

  tab.tap("Keep a clock")
  expect not tab.is_visible(pick_first)
  wait(500ms)
  tab.tap(css(".mouth.lane-return_loop"))
  expect shown(tab, ".news") == "You kept a clock from A, and sent the rest round the loop."
}

test "a pipe that's tapped too soon says so, with the tubes out of sight" {
  set_time_limit(120s)
  tab = open_phone("/?office=7")
  tab.tap(css(".pipe.clerk-you.lane-middle text"))
  expect_in_the_clear(tab, pick_first)
}

test "the loop's key says when there are no loops left" {
  set_time_limit(120s)
  tab = open_phone("/?office=225")
  tab.set_frame_rate(4)
  play_greedily(tab, count: 2)
  for key in ["g", "4"] { tab.press(key) }
  expect_in_the_clear(tab, no_loops)
}
