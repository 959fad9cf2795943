// Where the desks and the pipes are drawn. None of this affects the game.
import random { Rng }
import ../rules/network { Clerk, Network, Tube }
import ./grid { Cell, Grid, Socket }

// A desk reaches this many cells each way from its center, and its loop takes two more rows.
pub const desk_reach = Cell { x: 3, y: 2 }
const loop_rows = 2

pub const clock = Cell { x: grid.columns / 2, y: 2 }

// `label` is a cell near the pipe's mouth that no other pipe crosses.
pub data Pipe { key tube: Tube, cells: List<Cell>, label: Cell }

pub type FloorPlan { desks: List<Cell>, pub readonly pipes: List<Pipe> }

// About one arrangement in 200 leaves some pipe no way through, and then the desks are moved.
pub fn FloorPlan.new(network: Network, seed: Int) -> FloorPlan {
  var rng = random.new(seed)
  loop {
    desks = Clerk.all.map(clerk => place_desk(clerk, edit rng))
    return connect(desks, network) catch _ { continue }
  }
}

fn connect(desks: List<Cell>, network: Network) -> FloorPlan {
  var room = Grid()
  for desk in desks { reserve(desk, edit room) }

  room.block(Cell { x: clock.x - 3, y: 1 }, Cell { x: clock.x + 3, y: clock.y })

  tubes = network.tubes().sorted_by(tube => tube.ticks)
  routes = tubes.map(tube => {
    (from, to) = (desks[Int(tube.from)], desks[Int(tube.to)])
    if from == to { coil(from) } else { room.lay_pipe(sockets(from), sockets(to)) }
  })

  pipes = List.filled_by(tubes.size, at => Pipe {
    tube: tubes[at],
    cells: routes[at],
    label: label_cell(tubes[at], routes[at], routes),
  })

  FloorPlan { desks, pipes }
}

pub fn FloorPlan.desk(self, clerk: Clerk) -> Cell { @desks[Int(clerk)] }

pub fn FloorPlan.pipe(self, tube: Tube) -> read Pipe {
  @pipes.first_where(pipe => pipe.tube == tube) else panic("the tube is from another network")
}

fn place_desk(clerk: Clerk, edit rng: Rng) -> Cell {
  match clerk {
    :you => Cell { x: rng.between(17, 21), y: 21 }
    :pip => Cell { x: 4, y: rng.between(14, 18) }
    :mabel => Cell { x: rng.between(7, 11), y: 5 }
    :wren => Cell { x: rng.between(27, 31), y: 5 }
    :otto => Cell { x: 34, y: rng.between(14, 18) }
  }
}

// A loop hangs on the side of its desk that faces the wall, which is 1 for below and -1 for above.
fn loop_side(desk: Cell) -> Int {
  if desk.y > grid.rows / 2 { 1 } else { -1 }
}

fn reserve(desk: Cell, edit room: Grid) {
  (above, below) = if loop_side(desk) > 0 { (0, loop_rows) } else { (loop_rows, 0) }
  room.block(
    Cell { x: desk.x - desk_reach.x, y: desk.y - desk_reach.y - above },
    Cell { x: desk.x + desk_reach.x, y: desk.y + desk_reach.y + below },
  )
}

fn coil(desk: Cell) -> List<Cell> {
  half: List<(Int, Int)> = [(1, 0), (1, 1), (2, 1), (3, 1), (3, 2), (2, 2), (1, 2)]
  offsets = half.map(((x, y)) => (-x, y)) + [(0, loop_rows)] + half.reversed()
  offsets.map(((x, y)) => Cell { x: desk.x + x, y: desk.y + loop_side(desk) * (desk_reach.y + y) })
}

fn sockets(desk: Cell) -> List<Socket> {
  var found = List<Socket>()
  front = desk.y - loop_side(desk) * desk_reach.y
  for x in desk.x - desk_reach.x + 1..desk.x + desk_reach.x {
    found.push(Socket {
      cell: Cell { x, y: front },
      heading: if front < desk.y { :north } else { :south },
    })
  }

  for y in desk.y - desk_reach.y + 1..desk.y + desk_reach.y {
    found.push(Socket { cell: Cell { x: desk.x - desk_reach.x, y }, heading: :west })
    found.push(Socket { cell: Cell { x: desk.x + desk_reach.x, y }, heading: :east })
  }

  found
}

// The first two cells are left for a canister that's about to leave.
fn label_cell(tube: Tube, route: [Cell], routes: [List<Cell>]) -> Cell {
  if tube.lane == :return_loop { return route[route.size / 2] }
  route[2..].first_where(cell => routes.count(other => other.has(cell)) == 1) else route[2]
}
