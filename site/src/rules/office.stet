// A whole game, in which the rivals take their turns and stop for yours.
import ./game { Game }
import ./network { Clerk }
import ./notebook { Notebook }
import ./rivals
import ./turns { Move }

// The move that `clerk` would make now, or none if it isn't their turn.
pub fn move_of(clerk: Clerk, game: Game) -> Move? {
  rivals.choose(Notebook(clerk, game), game.network)
}

// Two games may differ in every other canister and collection. If a rival has opened the same
// canisters in both, they make the same move.
pub proof fn rivals_never_peek(clerk: Clerk, game: Game, other: Game) {
  require game.network == other.network and game.opening() == other.opening()
  require game.turns.filter(turn => turn.opening.arrival.clerk == clerk)
    == other.turns.filter(turn => turn.opening.arrival.clerk == clerk)
  claim move_of(clerk, game) == move_of(clerk, other)
}

pub fn is_your_turn(game: Game) -> Bool { game.waiting()?.clerk == :you }

// Makes the move of the clerk at the head of the queue, or ticks if nobody is waiting.
pub fn advance(edit game: Game) {
  arrival = game.waiting() else return game.tick()
  move = move_of(arrival.clerk, game) else panic("a rival found no move")
  game.play(move) catch _ { panic("a rival broke the rules") }
}
