// Plays a recorded game again, by the same rules as the first time.
import ./game { Game }
import ./turns { Turn }

// Makes the next of the recorded moves, or ticks if nobody is waiting.
pub fn follow(edit game: Game, record: [Turn]) {
  claim if old game.waiting() is none {
    game.turns == old game.turns
  } else {
    game.turns.last() is some(turn)
      and game.turns == old game.turns + [turn]
      and turn.move() == record[old game.turns.size].move()
  }

  if game.waiting() is none { return game.tick() }
  game.play(record[game.turns.size].move()) catch _ { panic("the record is of another game") }
}

// A game that was dealt from `seed`, as it stood just after its first `count` turns.
pub fn after_turns(count: Int, seed: Int, played: Game) -> Game {
  require count <= played.turns.size

  var game = Game(seed, loops: played.loops)
  while game.turns.size < count { follow(edit game, played.turns) }

  game
}
