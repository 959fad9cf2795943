import ./merits { ranks }
import ./office { advance }
import ../testing/players { greedy_week, played_greedily }
import ../testing/shorthand { written }

fn loop_ticks(clerk: Clerk, game: Game) -> List<Int> {
  game.turns.filter(turn => turn.clerk() == clerk and turn.tube?.to == clerk).map(it => it.tick())
}

test "a week is played in five offices in a row" {
  expect Day.all.map(day => office_of(1, day)) == [1, 2, 3, 4, 5]
  expect Day.all.map(day => greedy_week(5, day).office()) == [21, 22, 23, 24, 25]
  expect office_of(19_999, :friday) == 99_995
  expect Week(5).deal() == Game(21)
}

test "week 5, played greedily, has the right table after each day" {
  (day, expected) = each(
    (Day.monday, "1 You 5 34, 1 Pip 5 34, 1 Mabel 5 34, 1 Otto 5 34, 5 Wren 0 33"),
    (Day.tuesday, "1 Pip 10 80, 2 You 7 69, 3 Mabel 6 65, 4 Otto 5 43, 5 Wren 3 73"),
    (Day.wednesday, "1 You 10 102, 2 Pip 10 93, 3 Otto 10 92, 4 Mabel 8 95, 5 Wren 4 98"),
    (Day.friday, "1 You 16 178, 2 Otto 16 174, 3 Mabel 14 170, 4 Pip 13 149, 5 Wren 6 148"),
  )
  week = greedy_week(5, day)
  today = played_greedily(week.deal())
  expect written(ranks(week.points(today))) == expected
  expect week.is_over(today) == (day == :friday)
  expect (week.after(today) is none) == (day == :friday)
}

test "on the Tuesday of week 16, you loop three times and Pip no more than once" {
  tuesday = played_greedily(greedy_week(16, :tuesday).deal())
  expect tuesday.loops == [3, 1, 2, 2, 3]
  expect loop_ticks(:you, tuesday) == [0, 1, 2] and loop_ticks(:pip, tuesday).size <= 1
  expect points_in(tuesday) == [36, 33, 41, 13, 32]
}

test "a day that hasn't ended isn't counted, and can't be gone on from" {
  week = greedy_week(5, :tuesday)
  var today = week.deal()
  while not today.is_over() {
    expect week.points(today) == [[34, 34, 34, 33, 34]]
    expect week.after(today) is none and not week.is_over(today)
    advance(edit today)
  }
}
