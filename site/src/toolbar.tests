// The toolbar: its settings, and its New game and New week buttons.
import test_tabs { css, open_tab, wait }
import ./rules/week { Day }
import ./testing/opening { expect_saved, open_office, open_saved, open_week }
import ./testing/playing { play_greedily, send }
import ./testing/reading { shown }
import ./testing/saves { greedy_save, office_seven_after }
import ./testing/walkthrough { after_moves }

with test_tabs

const highlighted = ".toolbar .primary"

test "New game is highlighted once a single game has ended" {
  set_time_limit(120s)
  tab = open_office(7)
  expect shown(tab, highlighted) == ""
  play_greedily(tab)
  expect shown(tab, highlighted) == "New game"
}

test "in a week nothing is highlighted until Friday ends, and then only New week is" {
  set_time_limit(5m)
  tab = open_week(5)
  for day in Day.all {
    expect shown(tab, ".share") == "Week 5 · {day.title}" and shown(tab, highlighted) == ""
    play_greedily(tab)
    expect tab.count(css(".results")) == 1
    expect shown(tab, highlighted) == if day == :friday { "New week" } else { "" }
    if day.next() is some(tomorrow) { tab.click("On to {tomorrow.title}") }
  }
}

test "triple speed hurries the same game along, and the settings are remembered" {
  set_time_limit(120s)
  tab = open_tab("/?office=1")
  tab.click("Triple speed")
  tab.click("Sound")
  tab.reload()
  expect tab.count(css(".toolbar [aria-pressed=true]")) == 2

  // Seven rivals' turns and four ticks would usually take four and a half seconds.
  send(tab, :letter, :short)
  wait(2s)
  expect shown(tab, ".wall-clock, .tray h2") == "Tick 4 | Canister D is at your desk"
}

test "a new game asks first, and then nothing of the old one carries on" {
  tab = after_moves(1)
  send(tab, :letter, :short)
  tab.click("New game")
  tab.click("Keep playing")
  expect shown(tab, ".total") == "3 points"
  tab.click("New game")
  tab.click("Leave it")
  number = shown(tab, ".share")
  wait(5s)
  expect number != "No. 1" and shown(tab, ".desk .held") == ["0 parcels"; 5].join(" | ")
  tab.reload()
  expect shown(tab, ".share") == number
}

test "both buttons ask before an unfinished game or week is left, and only then" {
  set_time_limit(120s)
  (saved, asked) = each(
    (office_seven_after(2), "Leave this game unfinished?"),
    (greedy_save(5, :monday, moves: 0), ""),
    (greedy_save(5, :monday, moves: 1), "Leave this week unfinished?"),
    (greedy_save(5, :monday), "Leave this week unfinished?"),
    (greedy_save(5, :tuesday, moves: 0), "Leave this week unfinished?"),
    (greedy_save(5, :friday, moves: 3), "Leave this week unfinished?"),
    (greedy_save(5, :friday), ""),
  )
  tab = open_saved(saved)
  (button, before) = (each("New game", "New week"), shown(tab, ".share"))
  tab.click(button)
  expect shown(tab, "dialog h2") == asked
  if asked != "" {
    tab.click("Keep playing")
    expect_saved(tab, saved)
    tab.click(button)
    tab.click("Leave it")
  }

  tab.reload()
  expect shown(tab, ".share") != before and shown(tab, ".clerk-you .held") == "0 parcels"
}
