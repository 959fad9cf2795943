import ./network { Lane }
import ./standings { standings }
import ../testing/players { played }
import ../testing/shorthand { written }

test "before any day has ended, all five are level and have two loops" {
  expect written(ranks([])) == "1 You 0 0, 1 Pip 0 0, 1 Mabel 0 0, 1 Wren 0 0, 1 Otto 0 0"
  expect loops_after([]) == [2, 2, 2, 2, 2]
}

test "four clerks who share first place each get five merits and one loop" {
  days: List<DayPoints> = [[34, 34, 34, 33, 34]]
  expect written(ranks(days)) == "1 You 5 34, 1 Pip 5 34, 1 Mabel 5 34, 1 Otto 5 34, 5 Wren 0 33"
  expect loops_after(days) == [1, 1, 1, 3, 1]
}

test "two clerks who share last place each get its merit and three loops" {
  days: List<DayPoints> = [[30, 44, 38, 32, 30]]
  expect written(ranks(days)) == "1 Pip 5 44, 2 Mabel 3 38, 3 Wren 2 32, 4 You 1 30, 4 Otto 1 30"
  expect loops_after(days) == [3, 1, 2, 2, 3]
}

test "merits come before points, and points part clerks who are level on merits" {
  days: List<DayPoints> = [[34, 34, 34, 33, 34], [35, 46, 31, 40, 9], [33, 13, 30, 25, 49]]
  expect written(ranks(days))
    == "1 You 10 102, 2 Pip 10 93, 3 Otto 10 92, 4 Mabel 8 95, 5 Wren 4 98"
  expect ranks(days)[2].daily == [34, 9, 49]
  expect loops_after(days) == [1, 2, 2, 3, 2]
}

test "five clerks who are level later in the week have two loops again" {
  expect loops_after([[30, 30, 30, 30, 30], [-2, -2, -2, -2, -2]]) == [2, 2, 2, 2, 2]
}

// So few scores make many ties.
type FewPoints = Int where -1 <= it <= 2

test "a better row has a better place, and level clerks are listed by their desks" (
  scores: List<[FewPoints; 5]>,
) {
  days: List<DayPoints> = scores.last_items(5).map(day => day.map(points => Points(points)))
  rows = ranks(days)
  for at in 1..rows.size {
    (above, below) = (rows[at - 1], rows[at])
    if (above.merits, above.total) == (below.merits, below.total) {
      expect below.place == above.place and Int(above.clerk) < Int(below.clerk)
    } else {
      expect below.place == at + 1 and (above.merits, above.total) > (below.merits, below.total)
    }
  }
}

test "after one day, the table has the places and the order of that day's results" (
  seed: u32,
  lanes: List<Lane>,
) {
  game = played(seed, lanes)
  expect ranks([points_in(game)]).map(row => (row.clerk, row.place, row.merits, row.total))
    == standings(game).map(row => (row.clerk, row.place, merits_for(row.place), row.score.total()))
}
