// The notice that says why a move was refused is in view, and in nobody's way.
import test_tabs { BrowserTab, css, role, wait }
import ./rules/saved { SavedGame }
import ./rules/turns { Move }
import ./testing/opening { open_office, open_page, open_saved, skip_frames }
import ./testing/playing { play_greedily, send }
import ./testing/reading { scrolled, shown }
import ./testing/saves { office_seven_after }

with test_tabs

const pick_first = "Pick a parcel to keep first."
const no_loops = "You've used up your loops."
const nothing_to_send = "That's the last parcel, so there's nothing to send."

// The parcels, and the tubes or "Keep it".
const controls = ".tray button"

// The whole box that floats over the page, and not just its words.
fn notice(reason: Str) -> Text { css("[popover]", showing: reason) }

fn expect_covers_nothing(tab: BrowserTab, reason: Str) {
  box = tab.bounding_box(notice(reason))
  expect tab.bounding_boxes(css(controls)).filter(control => control.overlaps(box)) == []
}

fn expect_in_the_clear(tab: BrowserTab, reason: Str, size: (Int, Int) = (390, 664)) {
  expect tab.is_visible(reason)
  box = tab.bounding_box(notice(reason))
  expect 0.0 <= box.x and box.x + box.width <= F64(size.0)
  expect 0.0 <= box.y and box.y + box.height <= F64(size.1)
  expect_covers_nothing(tab, reason)
}

test "a tube that's tapped too soon says so, and can be tapped again once a parcel is picked" {
  set_time_limit(120s)
  tab = open_page("/?office=7", on_phone: true)
  tab.scroll_by(css("h1"), 0.0, 150.0)
  wait(1s)
  before = tab.bounding_boxes(css(controls))
  tab.tap(css(".mouth.lane-return_loop"))
  expect_in_the_clear(tab, pick_first)
  expect before.size == 9 and tab.bounding_boxes(css(controls)) == before

  tab.tap("Keep a clock")
  expect not tab.is_visible(pick_first)
  wait(500ms)
  tab.tap(css(".mouth.lane-return_loop"))
  expect shown(tab, ".news") == "You kept a clock from A, and sent the rest round the loop."
}

test "a pipe that's tapped too soon says so, with the tubes out of sight" {
  set_time_limit(120s)
  tab = open_page("/?office=7", on_phone: true)
  tab.tap(css(".pipe.clerk-you.lane-middle text"))
  expect_in_the_clear(tab, pick_first)
}

test "the loop's key says when there are no loops left" {
  set_time_limit(120s)
  tab = open_page("/?office=225", on_phone: true)
  skip_frames(tab)
  play_greedily(tab, count: 2)
  for key in ["g", "4"] { tab.press(key) }
  expect_in_the_clear(tab, no_loops)
}

// Every move that the page can refuse, with the keys that try it.
table Mistake | reason: Str     | keys: Str {
  no_parcel   | pick_first      | "1"
  third_loop  | no_loops        | "g 4"
  last_parcel | nothing_to_send | "1"
}

table game_for(mistake: Mistake) -> SavedGame {
  :no_parcel   => office_seven_after(0)
  :third_loop  => SavedGame { office: 225, moves: [Move { keep: :clock, lane: :return_loop }; 2].list() }
  :last_parcel => office_seven_after(7)
}

fn make(tab: BrowserTab, mistake: Mistake) {
  for key in mistake.keys.words() { tab.press(key) }
}

test "in any window, however it's scrolled, every refusal is in view and covers no control" {
  set_time_limit(120s)
  mistake = each(Mistake.all)
  size = each((390, 664), (320, 568), (568, 260), (900, 400), (1366, 768))
  tab = open_page("/", saved: game_for(mistake), on_phone: true)
  tab.resize(size.0, size.1)
  loop {
    make(tab, mistake)
    expect_in_the_clear(tab, mistake.reason, size: size)

    // It also has to keep clear as the page moves under it.
    before = scrolled(tab)
    tab.scroll_by(css("html"), 0.0, 25.0)
    wait(100ms)
    expect_covers_nothing(tab, mistake.reason)
    if scrolled(tab) == before { break }
  }

  expect scrolled(tab) + F64(size.1) > tab.bounding_box(css("main")).height - 1.0
}

test "no refusal moves a control, or takes a press that's meant for a pipe behind it" {
  set_time_limit(120s)
  mistake = each(Mistake.all)
  tab = open_saved(game_for(mistake))
  tab.resize(390, 664)
  if mistake == :third_loop { tab.press("g") }
  wait(1s)
  before = tab.bounding_boxes(css(controls))
  make(tab, mistake)
  expect tab.bounding_boxes(css(controls)) == before

  box = tab.bounding_box(notice(mistake.reason))
  tab.point_at(css("html"), box.x + box.width / 2.0, box.y + box.height / 2.0)
  expect tab.count(css("main:hover")) == 1 and tab.count(css("[popover]:hover")) == 0
}

test "a refusal is announced, and stays for three seconds after the latest try" {
  mistake = each(Mistake.all)
  tab = open_saved(game_for(mistake))
  for _ in 0..2 {
    make(tab, mistake)
    wait(2900ms)
    expect tab.texts(role(:alert)) == [mistake.reason]
  }

  wait(100ms)
  expect not tab.is_visible(mistake.reason)
}

test "the notice to pick a parcel goes once one is picked, and any other once a move is made" {
  tab = open_saved(game_for(:third_loop))
  for (key, expected) in [
    ("4", pick_first),
    ("g", ""),
    ("4", no_loops),
    ("g", no_loops),
    ("1", ""),
  ] {
    tab.press(key)
    expect shown(tab, ".notice") == expected
  }
}

test "the key of a parcel that isn't there leaves the notice" {
  tab = open_saved(game_for(:no_parcel))
  for key in ["1", "g"] { tab.press(key) }
  expect shown(tab, ".notice") == pick_first
}

test "a new game takes the notice away at once" {
  tab = open_office(7)
  tab.press("1")
  expect tab.is_visible(pick_first)
  tab.click("New game")
  expect tab.count(css("dialog")) == 0 and shown(tab, ".share") != "No. 7"
  expect not tab.is_visible(pick_first)
}

test "nothing is sent until you pick a parcel, and the clock waits" {
  tab = open_office(1)
  tab.click(css(".mouth.lane-short"))
  expect tab.is_visible(pick_first)
  wait(20s)
  expect shown(tab, ".wall-clock, .tray h2") == "Tick 0 | Canister A is at your desk"
}

test "a click on a last parcel only picks it, and the tubes' keys are still refused" {
  tab = open_saved(office_seven_after(7))
  tab.click("Keep a tea tin")
  tab.press(each("1", "2", "3", "4"))
  expect tab.is_visible(nothing_to_send)
  expect shown(tab, ".clerk-you .held, .parcel[aria-pressed=true] .count")
    == "7 parcels | 1 tea tin"
}

test "each tube's key says that there's nothing to send, before a last parcel is picked too" {
  tab = open_saved(office_seven_after(7))
  tab.press(each("1", "2", "3", "4"))
  expect shown(tab, ".notice") == nothing_to_send
  expect shown(tab, ".clerk-you .held, .parcel[aria-pressed=true] .count") == "7 parcels"
}
