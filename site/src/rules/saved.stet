// A game in the form that the browser keeps. The office number decides the tubes and the deal, and
// the rivals never roll dice, so your own moves are enough to rebuild the rest.
import json { Json }
import ./game { Game }
import ./office { advance, is_your_turn }
import ./parcels { deck_size }
import ./turns { Move }

pub const office_count = 99_999

pub type OfficeNumber = Int where 1 <= it <= office_count

pub data SavedGame is Json { office: OfficeNumber, moves: List<Move> = [] }

spec fn your_moves(draft: Game) -> [Move] {
  draft.turns.filter(turn => turn.opening.arrival.clerk == :you).map(turn => turn.move())
}

pub fn SavedGame.of(office: OfficeNumber, draft: Game) -> SavedGame {
  claim result.office == office and result.moves == your_moves(draft)

  yours = draft.turns.filter(turn => turn.clerk() == :you)
  SavedGame { office, moves: yours.map(turn => turn.move()) }
}

// Rebuilds the game up to your next turn. If a move isn't legal, the game resumes just before it.
pub fn SavedGame.restore(self) -> Game {
  claim never panics
  claim result.waiting()?.clerk == :you or result.is_over()

  // It has your saved moves and no others, and only leaves off at one that the rules refuse.
  spec made = your_moves(result).size
  claim made <= @moves.size and your_moves(result) == @moves[..made]
  claim if made < @moves.size { not result.allows(@moves[made]) }

  var draft = Game(@office)
  for at, move in @moves {
    invariant is_your_turn(draft) or draft.is_over()
    invariant your_moves(draft) == @moves[..at]

    draft.play(move) catch _ { break }
    run_to_your_turn(edit draft)
  }

  draft
}

// Whether this game is unfinished, and has a move that `other` doesn't.
pub fn SavedGame.is_lost_by(self, other: SavedGame) -> Bool {
  draft = @restore()

  // A move that the rules refuse was never made, so it can't be lost.
  made = SavedGame.of(@office, draft).moves
  if made.is_empty() or draft.is_over() { return false }
  other.office != @office or other.moves.size < made.size or other.moves[..made.size] != made
}

fn run_to_your_turn(edit draft: Game) {
  claim terminates
  claim is_your_turn(draft) or draft.is_over()
  claim your_moves(draft) == your_moves(old draft)

  while not is_your_turn(draft) and not draft.is_over() {
    decreases (deck_size - draft.turns.size, 9 * deck_size - draft.now)

    advance(edit draft)
  }
}
