// Nothing is cut off or overlaps, on a laptop or a narrow phone.
import test_tabs { BrowserTab, css, open_tab }
import ./rules/week { Day }
import ./testing/opening { open_office, open_saved, store_save }
import ./testing/playing { play_greedily }
import ./testing/saves { cut_to, drawn_game, greedy_save, office_seven_after }

with test_tabs

const laptop = (1366, 768)
const narrow_phone = (340, 700)

// These would scroll sideways, or spill, if what's in them were too wide.
const shelf_frames = "html, .shelf, .shelf :is(li, .name, .more, .slot)"
const notebook_frames = "html, .page, .page li, .page .heading"

const week_frames =
  "html, .toolbar, .week, .week-table, .week-table :is(td, th), [role=tablist], dialog"

// In both windows, no frame overflows, and the pieces are apart and within the window's width.
fn expect_fits(tab: BrowserTab, frames: Str, pieces: Str) {
  for (width, height) in [laptop, narrow_phone] {
    tab.resize(width, height)
    expect not tab.overflows_horizontally(css(frames))
    boxes = tab.bounding_boxes(css(pieces))
    for at, box in boxes {
      expect 0.0 <= box.x and box.x + box.width <= F64(width)
      expect not boxes[..at].any(earlier => earlier.overlaps(box))
    }
  }
}

// A phone has to scroll down to the shelf and the notebook, but a laptop doesn't.
fn expect_in_view_on_laptop(tab: BrowserTab, pieces: Str) {
  tab.resize(laptop.0, laptop.1)
  for box in tab.bounding_boxes(css(pieces)) { expect box.y + box.height <= F64(laptop.1) }
}

test "a hand of all six kinds fits a phone" {
  set_time_limit(120s)
  tab = open_tab("/?office=6")
  tab.resize(360, 740)
  expect tab.count(css(".parcel")) == 6 and not tab.overflows_horizontally(css("html"))
}

test "nothing on the shelf is cut off or overlaps, on a laptop or a narrow phone" {
  set_time_limit(120s)

  // The first turn has the longest words, and the sixth has every sort of box.
  tab = open_office(225)
  play_greedily(tab, count: each(0, 5))
  pieces = ".shelf :is(header, .token, .name, .more, .slot, .seal, .points, p)"
  expect_in_view_on_laptop(tab, pieces)
  expect_fits(tab, shelf_frames, pieces)
}

test "nothing in the notebook is cut off or overlaps, on a laptop or a narrow phone" {
  set_time_limit(120s)

  // Of 300 drawn games, this turn has the most to say about the rivals.
  wordy = cut_to(drawn_game(46), 11)
  tab = open_saved(each(wordy, office_seven_after(1)))
  pieces = ".page :is(.tag, .portrait, strong, small, p, .inference, .tokens)"
  for section in ["Rivals", "Canisters"] {
    tab.click(section)
    expect_in_view_on_laptop(tab, pieces)
    expect_fits(tab, notebook_frames, pieces)
  }
}

test "the toolbar and the Week page fit, with the longest name and with the fullest table" {
  set_time_limit(120s)
  tab = open_saved(greedy_save(19_999, each(Day.wednesday, Day.friday), moves: 2))
  tab.click("Week")
  expect_in_view_on_laptop(tab, ".week-table")
  expect_fits(
    tab,
    week_frames,
    "h1, .toolbar button, .under h2, [role=tab], .week-table :is(td, th)",
  )
}

test "an ending fits, with the most clerks to name and with the most days" {
  set_time_limit(120s)
  tab = open_saved(greedy_save(5, each(Day.monday, Day.friday)))
  expect_fits(tab, week_frames, ".outlook > *, .week-table :is(td, th), [role=tab], .day .panel")
  expect_fits(tab, week_frames, ".toolbar, .week, [role=tablist], .office-map, .day .panel")
}

test "the question about a saved week fits" {
  set_time_limit(120s)
  tab = open_saved(greedy_save(5, :monday, moves: 0))
  store_save(tab, greedy_save(19_999, :monday))
  tab.click("New week")
  expect_fits(tab, week_frames, "dialog :is(h2, p, button)")
}
