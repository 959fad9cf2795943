// The week's table, and the loops that it gives each clerk for the next day.
import ./game { Game }
import ./network { Clerk }
import ./standings { score_of }
import ./turns { LoopCount, Loops, usual_loop_count }

// No game's score is outside these bounds, as `score_of` claims. So a week's sums can't overflow.
pub type Points = Int where -1000 <= it <= 1000

// What each clerk scored on one day, in the order of the desks.
pub type DayPoints = List<Points> where it.size == Clerk.all.size

pub data Rank { key clerk: Clerk, place: Int, daily: List<Int>, merits: Int, total: Int }

pub table merits_for(place: Int) -> Int {
  1    => 5
  2    => 3
  3    => 2
  4    => 1
  else => 0
}

pub fn points_in(game: Game) -> DayPoints {
  claim every clerk: Clerk { result[Int(clerk)] == score_of(clerk, game).total() }
  claim never panics
  claim terminates

  Clerk.all.map(clerk => score_of(clerk, game).total())
}

spec fn merits_earned(clerk: Clerk, days: [DayPoints]) -> Int {
  days.sum(day => [5, 3, 2, 1, 0].get(day.count(points => points > day[Int(clerk)])) else 0)
}

spec fn points_scored(clerk: Clerk, days: [DayPoints]) -> Int { days.sum(day => day[Int(clerk)]) }

spec fn is_ahead(clerk: Clerk, other: Clerk, days: [DayPoints]) -> Bool {
  lead = merits_earned(clerk, days) - merits_earned(other, days)
  lead > 0 or (lead == 0 and points_scored(clerk, days) > points_scored(other, days))
}

// A clerk's merits and total points, which rank them in that order.
fn tally(clerk: Clerk, days: [DayPoints]) -> (Int, Int) {
  require days.size <= 5
  claim never panics
  claim result.0 == merits_earned(clerk, days) and result.1 == points_scored(clerk, days)

  merits = days.sum(day => merits_for(1 + day.count(points => points > day[Int(clerk)])))
  (merits, days.sum(day => day[Int(clerk)]))
}

// The best comes first. Clerks who are level share a place, and are in the order of their desks.
pub fn ranks(days: [DayPoints]) -> List<Rank> {
  require days.size <= 5
  claim every clerk: Clerk { result.count(row => row.clerk == clerk) == 1 }
  claim every row in result {
    row.daily == days.map(day => day[Int(row.clerk)])
      and row.merits == merits_earned(row.clerk, days)
      and row.total == points_scored(row.clerk, days)
      and row.place == 1 + Clerk.all.count(other => is_ahead(other, row.clerk, days))
  }

  claim every at in 1..result.size { result[at - 1].place <= result[at].place }

  tallies = Clerk.all.map(clerk => tally(clerk, days))
  rows = Clerk.all.map(clerk => Rank {
    clerk,
    place: 1 + Clerk.all.count(other => tallies[Int(other)] > tallies[Int(clerk)]),
    daily: days.map(day => day[Int(clerk)]),
    merits: tallies[Int(clerk)].0,
    total: tallies[Int(clerk)].1,
  })

  rows.sorted_by(row => row.place)
}

// A clerk is both first and last only if all five are level.
table loops_for(is_first: Bool, is_last: Bool) -> LoopCount {
  true  | false => 1
  false | true  => 3
  _     | _     => usual_loop_count
}

pub fn loops_after(days: [DayPoints]) -> Loops {
  require days.size <= 5
  claim never panics
  claim terminates
  claim every clerk: Clerk {
    leads_someone = Clerk.all.any(other => is_ahead(clerk, other, days))
    trails_someone = Clerk.all.any(other => is_ahead(other, clerk, days))
    result[Int(clerk)] == 2 - Int(leads_someone) + Int(trails_someone)
  }

  // Nobody has more loops than a clerk who is behind them, or level with them.
  claim every clerk: Clerk {
    every other: Clerk {
      if not is_ahead(other, clerk, days) { result[Int(clerk)] <= result[Int(other)] }
    }
  }

  tallies = Clerk.all.map(clerk => tally(clerk, days))
  tallies.map(own => loops_for(tallies.all(it => it <= own), tallies.all(it => it >= own)))
}
