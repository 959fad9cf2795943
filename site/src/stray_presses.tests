// "Replace it" can appear under a finger that's still tapping, so at first it does nothing.
import test_tabs { BrowserTab, css, wait }
import ./rules/saved { SavedGame, greedy_save }
import ./rules/turns { Move }
import ./walkthrough { expect_saved, open_phone, open_saved, shown }

with test_tabs

const one_move = SavedGame { office: 7, moves: [Move { keep: :clock, lane: :return_loop }] }

// Taps the window at (296, 399), which has to be on the target.
fn tap_the_spot(tab: BrowserTab, target: Str) {
  box = tab.bounding_box(target)
  tab.finger_down(target, 296.0 - box.x, 399.0 - box.y)
  tab.finger_up()
}

test "more taps where the loop was leave the week alone, and a later one replaces it" {
  set_time_limit(120s)
  friday = greedy_save(5, :friday, moves: 1)
  tab = open_phone("/?office=7", game: friday)
  tab.tap("Keep a clock")
  tab.scroll_by(css("h1"), 0.0, 380.0)
  tap_the_spot(tab, css(".mouth.lane-return_loop"))
  for _ in 0..2 {
    wait(500ms)
    tap_the_spot(tab, "Replace it")
    expect_saved(tab, friday)
  }

  wait(3s)
  expect shown(tab, "dialog h2") == "Replace your unfinished week 5?"
  expect_saved(tab, friday)
  tab.tap("Replace it")
  expect_saved(tab, one_move)
}

test "an early Enter leaves the week alone, and the next question waits again" {
  set_time_limit(120s)
  friday = greedy_save(5, :friday, moves: 1)
  tab = open_saved(friday)
  tab.resize(1366, 768)
  tab.visit("/?office=7")
  for key in ["c", "4"] { tab.press(key) }
  wait(900ms)
  tab.press_in("Replace it", "enter")
  expect_saved(tab, friday)

  tab.click("Keep that week")
  wait(2s)
  tab.click("New game")
  wait(1499ms)
  expect tab.is_disabled("Replace it")
  wait(1ms)
  expect tab.is_enabled("Replace it")
  expect_saved(tab, friday)
}
