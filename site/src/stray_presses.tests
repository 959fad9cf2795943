// "Replace it" can appear under a finger that's still tapping, so at first it does nothing.
import json
import random
import test_tabs { BrowserTab, css, wait }
import ./rules/saved { SavedGame }
import ./rules/turns { Move }
import ./testing/opening { expect_saved, open_page, open_saved, store_save }
import ./testing/reading { shown }
import ./testing/saves { greedy_save, office_seven_after }

with test_tabs

const one_move = SavedGame { office: 7, moves: [Move { keep: :clock, lane: :return_loop }] }

// Taps the window at (296, 399), which has to be on the target.
fn tap_the_spot(tab: BrowserTab, target: Str) {
  box = tab.bounding_box(target)
  tab.finger_down(target, 296.0 - box.x, 399.0 - box.y)
  tab.finger_up()
}

test "more taps where the loop was leave the week alone, and a later one replaces it" {
  set_time_limit(120s)
  friday = greedy_save(5, :friday, moves: 1)
  tab = open_page("/?office=7", saved: friday, on_phone: true)
  tab.tap("Keep a clock")
  tab.scroll_by(css("h1"), 0.0, 380.0)
  tap_the_spot(tab, css(".mouth.lane-return_loop"))
  for _ in 0..2 {
    wait(500ms)
    tap_the_spot(tab, "Replace it")
    expect_saved(tab, friday)
  }

  wait(3s)
  expect shown(tab, "dialog h2") == "Replace your unfinished week 5?"
  expect_saved(tab, friday)
  tab.tap("Replace it")
  expect_saved(tab, one_move)
}

test "an early Enter leaves the week alone, and the next question waits again" {
  set_time_limit(120s)
  friday = greedy_save(5, :friday, moves: 1)
  tab = open_saved(friday)
  tab.resize(1366, 768)
  tab.visit("/?office=7")
  for key in ["c", "4"] { tab.press(key) }
  wait(900ms)
  tab.press_in("Replace it", "enter")
  expect_saved(tab, friday)

  tab.click("Keep that week")
  wait(2s)
  tab.click("New game")
  wait(1499ms)
  expect tab.is_disabled("Replace it")
  wait(1ms)
  expect tab.is_enabled("Replace it")
  expect_saved(tab, friday)
}

type Presser = finger | mouse | enter | space

// The times are in milliseconds.
data Press { presser: Presser, after: Int, held_for: Int }

// What came just before the question.
type Lead = move | new_game | declined_question | other_question

// Asks about the game in office 7. Any earlier question has been open for long enough to answer.
fn ask_after(lead: Lead) -> BrowserTab {
  saved = if lead == :other_question {
    SavedGame { ..one_move, office: 225 }
  } else {
    office_seven_after(2)
  }

  tab = open_page("/?office=8", saved: saved)
  if lead == :move {
    for key in ["l", "1"] { tab.press(key) }
  } else {
    tab.click("New game")
  }

  if lead == :declined_question {
    wait(2s)
    tab.press("escape")
    tab.click("New game")
  } else if lead == :other_question {
    wait(2s)
    store_save(tab, office_seven_after(2))
    tab.click("Replace it")
  }

  expect shown(tab, "dialog h2") == "Replace your unfinished game in office 7?"
  tab
}

fn hold_replace(tab: BrowserTab, presser: Presser, time: Duration) {
  match presser {
    :finger => {
      tab.finger_down("Replace it", 20.0, 10.0)
      wait(time)
      tab.finger_up()

      // On any button, Chromium loses a Space that's down as a tap's highlight ends, in real time.
      while tab.count(css("dialog :active")) > 0 {}
    }
    :mouse => {
      tab.hover("Replace it")
      tab.pointer_down()
      wait(time)
      tab.pointer_up()
    }
    :enter | :space => {
      tab.focus("Replace it")
      tab.key_down(presser.name)
      wait(time)
      tab.key_repeat(presser.name)
      tab.key_up(presser.name)
    }
  }
}

fn expect_only_a_late_press_counts(lead: Lead, presses: [Press]) {
  tab = ask_after(lead)
  var now = 0
  for Press { presser, after, held_for } in presses {
    wait(Duration.from_ms(after))
    is_early = now + after < 1500
    expect tab.is_disabled("Replace it") == is_early
    hold_replace(tab, presser, Duration.from_ms(held_for))
    expect (tab.stored(:local, "game") == json.encode(office_seven_after(2))) == is_early
    if not is_early { return }
    now += after + held_for
  }

  wait(5s)
  expect tab.is_enabled("Replace it")
  expect_saved(tab, office_seven_after(2))
}

test "a press replaces the save just if it begins once the question is a second and a half old" {
  set_time_limit(120s)
  seed = each(0..20)
  var rng = random.new(seed)
  presses = List.filled_by(4, _ => Press {
    presser: Presser.all[rng.below(Presser.all.size)],
    after: rng.below(800),
    held_for: rng.below(800),
  })

  expect_only_a_late_press_counts(Lead.all[seed % Lead.all.size], presses)
}

test "a press that's held until the wait is over doesn't count, and the next one does" {
  set_time_limit(120s)
  presser = each(Presser.all)
  expect_only_a_late_press_counts(each(Lead.all), [
    Press { presser, after: 1400, held_for: 200 },
    Press { presser, after: 600, held_for: 50 },
  ])
}

test "a key counts just after an early finger has lifted" {
  set_time_limit(120s)
  expect_only_a_late_press_counts(:move, [
    Press { presser: :finger, after: 0, held_for: 1500 },
    Press { presser: :space, after: 0, held_for: 0 },
  ])
}
