// How a game goes on by itself: the clock ticks, and each clerk moves as rivals.stet chooses.
import ./game { Game }
import ./network { Clerk }
import ./notebook { Notebook }
import ./parcels { deck_size }
import ./rivals
import ./turns { Move }

// The move that `clerk` would make now, or none if it isn't their turn.
pub fn move_of(clerk: Clerk, game: Game) -> Move? {
  claim (result is not none) == (game.waiting()?.clerk == clerk)
  claim if result is some(move) { game.allows(move) }
  claim never panics

  rivals.choose(Notebook(clerk, game), game.network)
}

// Two games may differ in every other canister and collection, in the other clerks' loops, and in
// what each earlier signer of the open canister took. If a rival has seen and done the same in
// both, they make the same move.
pub proof fn rivals_never_peek(clerk: Clerk, game: Game, other: Game) {
  require game.network == other.network and game.waiting() == other.waiting()
  require game.loops[Int(clerk)] == other.loops[Int(clerk)]
  require if game.waiting() is some(here) and here.clerk == clerk {
    game.cards_at(:inside(here.canister)) == other.cards_at(:inside(here.canister))
      and game.journey(here.canister).map(turn => turn.opening.arrival.clerk)
        == other.journey(here.canister).map(turn => turn.opening.arrival.clerk)
  }

  require game.turns.filter(turn => turn.opening.arrival.clerk == clerk)
    == other.turns.filter(turn => turn.opening.arrival.clerk == clerk)
  claim move_of(clerk, game) == move_of(clerk, other)
}

pub fn is_your_turn(game: Game) -> Bool { game.waiting()?.clerk == :you }

// Makes the move of the clerk at the head of the queue, or ticks if nobody is waiting. That clerk
// may be you, so to leave you your turn, a caller has to check `is_your_turn` first.
pub fn advance(edit game: Game) {
  claim never panics
  claim terminates
  claim game.loops == old game.loops

  // The one turn that's added is the move that `rivals_never_peek` is about.
  claim if old game.waiting() is some(here) {
    game.turns.last() is some(turn)
      and game.turns == old game.turns + [turn]
      and turn.opening == old game.opening()
      and turn.move() == move_of(here.clerk, old game)
      and game.now == old game.now
  }

  claim if old game.waiting() is none {
    game.turns == old game.turns
      and game.now == old game.now + if old game.is_over() { 0 } else { 1 }
  }

  arrival = game.waiting() else return game.tick()
  move = move_of(arrival.clerk, game) else panic("a rival found no move")
  game.play(move) catch _ { panic("a rival broke the rules") }
}

pub spec fn your_moves(game: Game) -> [Move] {
  game.turns.filter(turn => turn.opening.arrival.clerk == :you).map(turn => turn.move())
}

// Advances until it's your turn or the game is over, and makes no move for you.
pub fn run_to_your_turn(edit game: Game) {
  claim terminates
  claim is_your_turn(game) or game.is_over()
  claim your_moves(game) == your_moves(old game) and game.loops == old game.loops

  while not is_your_turn(game) and not game.is_over() {
    decreases (deck_size - game.turns.size, 9 * deck_size - game.now)

    advance(edit game)
  }
}
