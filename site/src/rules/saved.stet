// A game in the form that the browser keeps. The office number decides the tubes and the deal, and
// the rivals never roll dice, so your own moves are enough to rebuild the rest.
import json { Json }
import ./game { Game }
import ./office { advance, is_your_turn }
import ./turns { Move }

pub const office_count = 99_999

pub type OfficeNumber = Int where 1 <= it <= office_count

pub data SavedGame is Json { office: OfficeNumber, moves: List<Move> = [] }

// Rebuilds the game up to your next turn. If a move isn't legal, the game resumes just before it.
pub fn SavedGame.restore(self) -> Game {
  var draft = Game(@office)
  for move in @moves {
    draft.play(move) catch _ { break }
    while not is_your_turn(draft) and not draft.is_over() { advance(edit draft) }
  }

  draft
}
