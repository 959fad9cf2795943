fn plan_for(seed: Int) -> FloorPlan {
  var rng = random.new(seed)
  FloorPlan(Network.generate(edit rng), seed)
}

fn is_on_desk(cell: Cell, desk: Cell) -> Bool {
  (cell.x - desk.x).abs() <= 3 and (cell.y - desk.y).abs() <= 2
}

test "each pipe runs unbroken from its sender to its receiver, and under no desk" (seed: u32) {
  plan = plan_for(seed)
  expect plan.pipes.size == 20
  for pipe in plan.pipes {
    cells = pipe.cells
    expect is_on_desk(cells[0], plan.desk(pipe.tube.from))
    expect is_on_desk(cells[cells.size - 1], plan.desk(pipe.tube.to))
    expect not cells[1..cells.size - 1].any(cell => plan.desks.any(desk => is_on_desk(cell, desk)))
    for at in 1..cells.size {
      expect (cells[at].x - cells[at - 1].x).abs() + (cells[at].y - cells[at - 1].y).abs() == 1
    }
  }
}

fn has_hidden_stretch(seed: Int) -> Bool {
  var stretches = List<(Int, Int)>()
  for pipe in plan_for(seed).pipes {
    cells = pipe.cells

    // A stretch is known by the sum of its ends, which is the same in both directions.
    for at in 1..cells.size {
      stretches.push((cells[at].x + cells[at - 1].x, cells[at].y + cells[at - 1].y))
    }
  }

  Set.of(stretches).size < stretches.size
}

test "no pipe hides a stretch of another" (seed: u32) { expect not has_hidden_stretch(seed) }

test "an office whose first arrangement is too crowded gets another" {
  expect not has_hidden_stretch(each(135, 249, 550))
}
