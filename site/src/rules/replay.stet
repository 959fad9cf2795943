// Plays a recorded game again, by the same rules as the first time.
import ./game { Game }
import ./turns { Turn }

// Makes the next of the recorded moves, or ticks if nobody is waiting.
pub fn follow(edit draft: Game, record: [Turn]) {
  claim if old draft.waiting() is none {
    draft.turns == old draft.turns
  } else {
    draft.turns.last() is some(turn)
      and draft.turns == old draft.turns + [turn]
      and turn.move() == record[old draft.turns.size].move()
  }

  if draft.waiting() is none { return draft.tick() }
  draft.play(record[draft.turns.size].move()) catch _ { panic("the record is of another game") }
}

// A game that was dealt from `seed`, as it stood just after its first `count` turns.
pub fn after_turns(count: Int, seed: Int, played: Game) -> Game {
  require count <= played.turns.size

  var draft = Game(seed, loops: played.loops)
  while draft.turns.size < count { follow(edit draft, played.turns) }

  draft
}
