// A match of five games, Monday to Friday.
import ./game { Game }
import ./merits { DayPoints, loops_after, points_in }
import ./network { Clerk }
import ./standings { score_of }
import ./turns { Loops }

pub const week_count = 19_999

pub type WeekNumber = Int where 1 <= it <= week_count

pub table Day | title: Str  | short: Str {
  monday      | "Monday"    | "Mon"
  tuesday     | "Tuesday"   | "Tue"
  wednesday   | "Wednesday" | "Wed"
  thursday    | "Thursday"  | "Thu"
  friday      | "Friday"    | "Fri"
}

pub fn Day.next(self) -> Day? { Day.all.get(Int(self) + 1) }

pub fn office_of(week: WeekNumber, day: Day) -> Int {
  claim result == 5 * week - 4 + Int(day)

  (week - 1) * Day.all.size + Int(day) + 1
}

// `earlier` has the days that you've gone on from. Today's game is kept apart, since it changes.
pub type Week { pub readonly number: WeekNumber, pub readonly earlier: List<Game> }
  where earlier.size < Day.all.size
  claim every game in @earlier { game.is_over() }
  // Each day was played with the loops that the days before it gave.
  claim every at, game in @earlier { game.loops == loops_after(points_of(@earlier[..at])) }

fn points_of(days: [Game]) -> List<DayPoints> {
  claim result.size == days.size
  claim every at, game in days {
    every clerk: Clerk { result[at][Int(clerk)] == score_of(clerk, game).total() }
  }

  days.map(points_in)
}

pub fn Week.new(number: WeekNumber) -> Week {
  claim result.number == number and result.earlier.is_empty()

  Week { number, earlier: [] }
}

pub fn Week.day(self) -> Day { Day.all[@earlier.size] }

pub fn Week.office(self) -> Int { office_of(@number, @day()) }

// What each clerk begins today with.
pub fn Week.loops(self) -> Loops { loops_after(points_of(@earlier)) }

// Today's game, before anyone has moved.
pub fn Week.deal(self) -> Game {
  claim result == Game(office_of(@number, Day.all[@earlier.size]), loops: @loops())
  claim result.loops == loops_after(points_of(@earlier))

  Game(@office(), loops: @loops())
}

pub fn Week.finished_days(self, today: Game) -> List<Game> {
  claim result == if today.turns.size == 50 { @earlier + [today] } else { @earlier }

  if today.is_over() { @earlier + [today] } else { @earlier }
}

// What the week's table counts.
pub fn Week.points(self, today: Game) -> List<DayPoints> {
  claim result.size == @earlier.size + Int(today.turns.size == 50)
  claim every at, day in result {
    every clerk: Clerk {
      day[Int(clerk)] == score_of(clerk, @earlier.get(at) else today).total()
    }
  }

  points_of(@finished_days(today))
}

pub fn Week.is_over(self, today: Game) -> Bool { @day() == :friday and today.is_over() }

// The same week on its next day, or none if today hasn't ended or is Friday.
pub fn Week.after(self, today: Game) -> Week? {
  require today.loops == @loops()
  claim (result is none) == (not today.is_over() or @earlier.size == 4)
  claim if result is some(next) {
    next.number == @number and next.earlier == @earlier + [today]
  }

  // Going on neither changes a finished day, nor counts one again.
  claim if result is some(next) { next.finished_days(next.deal()) == @finished_days(today) }

  if not today.is_over() or @day() == :friday { return none }
  Week { ..self, earlier: @earlier + [today] }
}
