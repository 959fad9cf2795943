import ./network { Lane }
import ./turns { LoopCount, Loops }
import ../testing/players { played, step }

type TurnCount = Int where 0 <= it <= 50

test "a replay passes through the very same states" (
  seed: u32,
  lanes: List<Lane>,
  count: TurnCount,
  allowed: [LoopCount; 5],
) {
  loops: Loops = allowed.list()
  var original = Game(seed, loops: loops)
  for at in 0..count { _ = step(edit original, lanes.get(at) else :short) }

  expect after_turns(count, seed, played(seed, lanes, loops: loops)) == original
}
