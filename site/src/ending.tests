import test_tabs { css }
import ./walkthrough { after_moves, shown }

with test_tabs

test "the game ends with everyone's score, best first" {
  tab = after_moves(9)
  expect shown(tab, ".results h2") == "Mabel wins with 42 points"
  expect [1, 2, 3, 4, 5].map(row => shown(tab, "tbody tr:nth-child({row}) > *")) == [
    "1. Mabel | 38 | 5 | −1 | 42",
    "2. Otto | 35 | 5 | −1 | 39",
    "3. You | 26 | 10 | 0 | 36",
    "4. Pip | 28 | 5 | 0 | 33",
    "5. Wren | 26 | 5 | 0 | 31",
  ]
}
