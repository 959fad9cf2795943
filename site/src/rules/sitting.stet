// What you sit down to: a single game, or a week on its latest day.
import ./game { Game }
import ./week { Week, WeekNumber }

pub const office_count = 99_999

pub type OfficeNumber = Int where 1 <= it <= office_count

// What a link names. A day of a week is never the single game in the same office.
pub type Contest = game(OfficeNumber) | week(WeekNumber)

// A game, and the week that it's the latest day of, if any.
pub data Sitting { office: OfficeNumber, game: Game, week: Week? = none }

pub fn Sitting.start(contest: Contest) -> Sitting {
  match contest {
    :game(office) => Sitting { office, game: Game(office) }
    :week(number) => Sitting.morning(Week(number))
  }
}

pub fn Sitting.morning(week: Week) -> Sitting {
  Sitting { office: week.office(), game: week.deal(), week }
}

pub fn Sitting.contest(self) -> Contest {
  if @week is some(week) { :week(week.number) } else { :game(@office) }
}

pub fn Sitting.is_over(self) -> Bool {
  if @week is some(week) { week.is_over(@game) } else { @game.is_over() }
}

// It's unfinished from your first move until its last game ends.
pub fn Sitting.is_unfinished(self) -> Bool {
  has_begun =
    @game.turns.any(turn => turn.clerk() == :you) or (@week?.day() else :monday) != :monday
  has_begun and not @is_over()
}
