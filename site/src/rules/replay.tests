import ./game { played, step }
import ./network { Lane }

type TurnCount = Int where 0 <= it <= 50

test "a replay passes through the very same states" (
  seed: u32,
  lanes: List<Lane>,
  count: TurnCount,
) {
  var original = Game(seed)
  for at in 0..count { _ = step(edit original, lanes.get(at) else :short) }

  expect after_turns(count, seed, played(seed, lanes).turns) == original
}
