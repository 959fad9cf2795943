// A game or a week in the form that the browser keeps. The office number decides the tubes and the
// deal, and the rivals never roll dice, so your own moves are enough to rebuild the rest.
import json { Json }
import ./game { Game }
import ./office { is_your_turn, run_to_your_turn, your_moves }
import ./sitting { Contest, OfficeNumber, Sitting }
import ./turns { Move }
import ./week { Week, WeekNumber }

// No score is saved, so there's none to count twice. The table is worked out from the moves.
pub data SavedWeek is Json { number: WeekNumber, earlier_days: List<List<Move>> = [] }

// In a week, `office` and `moves` are those of its latest day.
pub data SavedGame is Json { office: OfficeNumber, moves: List<Move> = [], week: SavedWeek? = none }

fn moves_in(game: Game) -> List<Move> {
  claim result == your_moves(game)

  game.turns.filter(turn => turn.clerk() == :you).map(turn => turn.move())
}

pub fn SavedGame.of(sitting: Sitting) -> SavedGame {
  claim result.office == sitting.office and result.moves == your_moves(sitting.game)
  claim result.contest() == sitting.contest()
  claim if sitting.week is some(week) {
    result.week is some(saved)
      and saved.earlier_days.size == week.earlier.size
      and every at, game in week.earlier { saved.earlier_days[at] == your_moves(game) }
  }

  SavedGame {
    office: sitting.office,
    moves: moves_in(sitting.game),
    week: sitting.week.map(it => SavedWeek {
      number: it.number,
      earlier_days: it.earlier.map(moves_in),
    }),
  }
}

pub fn SavedGame.contest(self) -> Contest {
  if @week is some(week) { :week(week.number) } else { :game(@office) }
}

// The game has these moves of yours and no others, and only leaves off at one that the rules
// refuse.
spec fn follows(game: Game, moves: [Move]) -> Bool {
  made = your_moves(game).size
  made <= moves.size
    and your_moves(game) == moves[..made]
    and (made == moves.size or not game.allows(moves[made]))
}

// Rebuilds the game up to your next turn. If a move isn't legal, the game resumes just before it,
// without any later days.
pub fn SavedGame.restore(self) -> Sitting {
  claim never panics
  claim result.game.waiting()?.clerk == :you or result.game.is_over()
  claim result.contest() == @contest()
  claim if @week is none {
    follows(result.game, @moves) and result.game.loops == turns.usual_loops
  }

  claim if @week is some(saved) and result.week is some(week) {
    today = week.earlier.size
    today <= saved.earlier_days.size
      and (every at, game in week.earlier { your_moves(game) == saved.earlier_days[at] })
      and follows(result.game, saved.earlier_days.get(today) else @moves)
      and result.game.loops == week.loops()
      and result.office == week.office()
  }

  // Later days are only dropped after one that has a move too few or an illegal one, or after
  // Friday.
  claim if @week is some(saved) and result.week is some(week) {
    if saved.earlier_days.get(week.earlier.size) is some(moves) {
      not result.game.is_over() or your_moves(result.game) != moves or week.day() == :friday
    }
  }

  saved = @week else return Sitting { office: @office, game: resume(Game(@office), @moves) }
  var week = Week(saved.number)
  for moves in saved.earlier_days {
    game = resume(week.deal(), moves)
    if moves_in(game) == moves and week.after(game) is some(next) {
      week = next
    } else {
      return Sitting { office: week.office(), game, week }
    }
  }

  Sitting { office: week.office(), game: resume(week.deal(), @moves), week }
}

fn resume(deal: Game, moves: [Move]) -> Game {
  proved require deal.turns.is_empty() and is_your_turn(deal)
  claim never panics
  claim is_your_turn(result) or result.is_over()
  claim follows(result, moves) and result.loops == deal.loops

  var game = deal
  for at, move in moves {
    invariant is_your_turn(game) or game.is_over()
    invariant your_moves(game) == moves[..at]

    game.play(move) catch _ { break }
    run_to_your_turn(edit game)
  }

  game
}

// Whether this game or week is unfinished, and has a move that `other` doesn't.
pub fn SavedGame.is_lost_by(self, other: SavedGame) -> Bool {
  // This is asked before every move, so the usual answer doesn't wait for a week to be replayed.
  if other.continues(self) { return false }

  // A move that the rules refuse was never made, so it can't be lost.
  sitting = @restore()
  sitting.is_unfinished() and not other.continues(SavedGame.of(sitting))
}

fn SavedGame.continues(self, earlier: SavedGame) -> Bool {
  (kept, made) = (@all_moves(), earlier.all_moves())
  @contest() == earlier.contest() and kept.size >= made.size and kept[..made.size] == made
}

fn SavedGame.all_moves(self) -> List<Move> {
  week = @week else return @moves
  week.earlier_days.flat_map(moves => moves) + @moves
}
