import ../rules/network { Tube }
import ../testing/players { step }

test "a pipe's outline rounds its bend" {
  cells: List<Cell> = [
    Cell { x: 1, y: 1 },
    Cell { x: 2, y: 1 },
    Cell { x: 3, y: 1 },
    Cell { x: 3, y: 2 },
  ]
  pipe = Pipe {
    tube: Tube { from: :you, lane: :short, to: :pip, ticks: 1 },
    cells,
    label: cells[1],
  }

  expect outline(pipe) == "M24 24 L60 24 Q72 24 72 36 L72 48"
}

test "a canister covers its pipe in just the tube's ticks" (seed: u8) {
  var game = Game(seed)
  plan = FloorPlan(game.network, seed)
  pipe = plan.pipe(game.network.tube(:you, :long))
  _ = step(edit game, :long)

  ticks = F64(pipe.tube.ticks)
  expect canister_spot(:a, game, plan, 0.0) == resting_at(pipe, 22.0)
  expect canister_spot(:a, game, plan, ticks / 2.0) == resting_at(pipe, length_of(pipe) / 2.0)
  expect canister_spot(:a, game, plan, ticks) == resting_at(pipe, length_of(pipe) - 22.0)
}
