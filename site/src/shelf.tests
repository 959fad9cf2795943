import test_tabs { css }
import ./walkthrough { after_moves, open_office, send, shown, wait_for_turn }

with test_tabs

test "the shelf starts empty, with every seal to be won" {
  tab = open_office()
  expect shown(tab, ".shelf .total") == "0 points"
  expect shown(tab, ".shelf .kind-book .slot") == "2 | 3 | 4 | 5 | 5 | 5 | 5 | 5"
  expect tab.count(css(".slot.filled")) == 0 and tab.count(css(".seal-open")) == 6
}

test "the shelf adds up your sets and your seal, and shows that Pip's seal has gone" {
  tab = after_moves(5)
  expect shown(tab, ".slot.filled") == "1 | 2 | 3 | 4 | 1"
  expect shown(tab, ".shelf .points") == "10 | 1 | 0 | 0 | 0 | 0"
  expect shown(tab, ".shelf .seal") == "+5 | ★ | ★ | ★ | gone | ★"
  expect shown(tab, ".shelf .total") == "16 points"
}

test "a fourth kind makes the weakest set a stray" {
  tab = open_office()
  for keep in ["letter", "book", "gem"] {
    send(tab, keep, "short")
    wait_for_turn(tab)
  }

  expect shown(tab, ".parcel.kind-tea .gain") == "−1"
  send(tab, "tea tin", "short")
  expect shown(tab, ".shelf .points") == "1 | −1 | 2 | 0 | 0 | 3"
  expect shown(tab, ".shelf .total") == "5 points"
}
