// Nothing that a week adds is cut off or overlaps, on a laptop or a narrow phone.
import test_tabs { BrowserTab, css }
import ./rules/week { Day }
import ./testing/opening { open_saved, store_save }
import ./testing/saves { greedy_save }

with test_tabs

const windows = [(1366, 768), (340, 700)]

// These would scroll sideways, or spill, if what's in them were too wide.
const frames = "html, .toolbar, .week, .week-table, .week-table :is(td, th), [role=tablist], dialog"

fn expect_fits(tab: BrowserTab, selector: Str, width: Int) {
  expect not tab.overflows_horizontally(css(frames))
  pieces = tab.bounding_boxes(css(selector))
  for at, piece in pieces {
    expect 0.0 <= piece.x and piece.x + piece.width <= F64(width)
    expect not pieces[..at].any(earlier => earlier.overlaps(piece))
  }
}

test "the toolbar and the Week page fit, with the longest name and with the fullest table" {
  set_time_limit(120s)
  tab = open_saved(greedy_save(19_999, each(Day.wednesday, Day.friday), moves: 2))
  tab.click("Week")
  for (width, height) in windows {
    tab.resize(width, height)
    expect_fits(tab, "h1, .toolbar button, .under h2, [role=tab], .week-table :is(td, th)", width)

    // A phone has to scroll down to the notebook, but a laptop doesn't.
    table = tab.bounding_box(css(".week-table"))
    if width == 1366 { expect table.y + table.height <= F64(height) }
  }
}

test "an ending fits, with the most clerks to name and with the most days" {
  set_time_limit(120s)
  tab = open_saved(greedy_save(5, each(Day.monday, Day.friday)))
  for (width, height) in windows {
    tab.resize(width, height)
    expect_fits(tab, ".outlook > *, .week-table :is(td, th), [role=tab], .day .panel", width)
    expect_fits(tab, ".toolbar, .week, [role=tablist], .office-map, .day .panel", width)
  }
}

test "the question about a saved week fits" {
  set_time_limit(120s)
  tab = open_saved(greedy_save(5, :monday, moves: 0))
  store_save(tab, greedy_save(19_999, :monday))
  tab.click("New week")
  for (width, height) in windows {
    tab.resize(width, height)
    expect_fits(tab, "dialog :is(h2, p, button)", width)
  }
}
