// Turns the floor plan's cells into the drawing's units, and finds where each canister has got to.
import ../rules/game { Game }
import ../rules/turns { Canister, Turn }
import ./floor_plan { FloorPlan, Pipe }
import ./grid { Cell }

pub const cell_size = 24.0

const canister_length = 44.0

// `angle` is in degrees, clockwise from pointing right.
pub data Spot { x: F64, y: F64, angle: F64 = 0.0 }

pub fn spot_of(cell: Cell) -> Spot {
  Spot { x: F64(cell.x) * cell_size, y: F64(cell.y) * cell_size }
}

fn between(from: Spot, to: Spot, share: F64) -> Spot {
  (dx, dy) = (to.x - from.x, to.y - from.y)
  Spot { x: from.x + dx * share, y: from.y + dy * share, angle: dy.atan2(dx).to_degrees() }
}

// An SVG path along the pipe, with its bends rounded.
pub fn outline(pipe: Pipe) -> Text {
  spots = pipe.cells.map(spot_of)
  (start, end) = (spots[0], spots[spots.size - 1])
  var path = "M{start.x} {start.y}"
  for at in 1..spots.size - 1 {
    (before, corner, after) = (spots[at - 1], spots[at], spots[at + 1])
    if before.x == after.x or before.y == after.y { continue }
    (entry, exit) = (between(before, corner, 0.5), between(corner, after, 0.5))
    path.add(" L{entry.x} {entry.y} Q{corner.x} {corner.y} {exit.x} {exit.y}")
  }

  "{path} L{end.x} {end.y}"
}

fn length_of(pipe: Pipe) -> F64 { F64(pipe.cells.size - 1) * cell_size }

fn point_along(pipe: Pipe, distance: F64) -> Spot {
  cells = distance / cell_size
  at = cells.floor().to_int_clamped(0, pipe.cells.size - 2)
  between(spot_of(pipe.cells[at]), spot_of(pipe.cells[at + 1]), cells - F64(at))
}

// Something that rests on two points of the pipe swings smoothly round its bends.
fn resting_at(pipe: Pipe, distance: F64) -> Spot {
  between(point_along(pipe, distance - 8.0), point_along(pipe, distance + 8.0), 0.5)
}

// Evenly spaced places for the arrows that show a pipe's direction, counted back from its end.
pub fn arrows(pipe: Pipe) -> List<Spot> {
  List.filled_by(pipe.cells.size / 3, at => {
    resting_at(pipe, length_of(pipe) - (F64(at * 3) + 0.5) * cell_size)
  })
}

// Where a canister is when `progress` of the next tick has gone by. It's none for an empty one.
pub fn canister_spot(canister: Canister, game: Game, plan: FloorPlan, progress: F64) -> Spot? {
  stop = try game.next_stop(canister)
  sent = last_turn(canister, game) else {
    desk = spot_of(plan.desk(stop.clerk))
    return Spot { x: desk.x, y: desk.y + 1.1 * cell_size }
  }

  tube = try sent.tube
  pipe = plan.pipe(tube)
  share = min((F64(game.now - sent.tick()) + progress) / F64(tube.ticks), 1.0)

  // Canisters that were sent together travel nose to tail, in the order that they'll be opened.
  convoy = game.turns.filter(turn => turn.tube == tube and turn.tick() == sent.tick())
  behind = convoy.count(turn => sent.opening.arrival.is_before(turn.opening.arrival))
  room = max(length_of(pipe) - F64(convoy.size) * canister_length, 0.0)
  resting_at(pipe, (F64(behind) + 0.5) * canister_length + share * room)
}

fn last_turn(canister: Canister, game: Game) -> read Turn? {
  game.turns.last_where(turn => turn.canister() == canister)
}
