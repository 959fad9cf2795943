// The toolbar's settings, and which of its buttons is highlighted.
import test_tabs { css }
import ./rules/week { Day }
import ./testing/opening { open_office, open_week }
import ./testing/playing { play_greedily }
import ./testing/reading { shown }

with test_tabs

const highlighted = ".toolbar .primary"

test "New game is highlighted once a single game has ended" {
  set_time_limit(120s)
  tab = open_office(7)
  expect shown(tab, highlighted) == ""
  play_greedily(tab)
  expect shown(tab, highlighted) == "New game"
}

test "in a week nothing is highlighted until Friday ends, and then only New week is" {
  set_time_limit(5m)
  tab = open_week(5)
  for day in Day.all {
    expect shown(tab, ".share") == "Week 5 · {day.title}" and shown(tab, highlighted) == ""
    play_greedily(tab)
    expect tab.count(css(".results")) == 1
    expect shown(tab, highlighted) == if day == :friday { "New week" } else { "" }
    if day.next() is some(tomorrow) { tab.click("On to {tomorrow.title}") }
  }
}
