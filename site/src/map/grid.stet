// Lays pipes on a square grid, so that they go round the desks and cross only at right angles.

pub const columns = 38
pub const rows = 26

// A pipe pays 1 for each step, and these on top.
const bend_cost = 4
const crossing_cost = 3
const crowding_cost = 6

pub data NoRoute {}

pub data Cell { x: Int, y: Int }

pub table Heading | dx: Int | dy: Int {
  north           | 0       | -1
  east            | 1       | 0
  south           | 0       | 1
  west            | -1      | 0
}

fn Heading.opposite(self) -> Heading { Heading.all[(Int(self) + 2) % 4] }

fn Cell.toward(self, heading: Heading) -> Cell { Cell { x: @x + heading.dx, y: @y + heading.dy } }

fn Cell.is_in_room(self) -> Bool { 0 < @x < columns and 0 < @y < rows }

fn Cell.index(self) -> Int { @y * columns + @x }

// An opening in the edge of a desk, and the way that it faces.
pub data Socket { cell: Cell, heading: Heading }

// `arms` has the sides by which pipes already leave this cell.
data Ground { is_blocked: Bool = false, is_by_desk: Bool = false, arms: List<Heading> = [] }

// Returns none if the pipe would run into another, instead of crossing it.
fn Ground.cost(self, entering: Heading, leaving: Heading) -> Int? {
  var cost = 1
  is_bend = entering != leaving
  if is_bend { cost += bend_cost }
  if @is_by_desk { cost += crowding_cost }
  if not @arms.is_empty() {
    if is_bend or @arms.has(leaving) { return none }
    cost += crossing_cost
  }

  cost
}

pub type Grid { ground: List<Ground> }

pub fn Grid.new() -> Grid { Grid { ground: List.filled(columns * rows, Ground {}) } }

// Keeps pipes out of a rectangle, and discourages them from running along its edge.
pub fn Grid.block(edit self, top_left: Cell, bottom_right: Cell) {
  for y in top_left.y - 1..=bottom_right.y + 1 {
    for x in top_left.x - 1..=bottom_right.x + 1 {
      cell = Cell { x, y }
      if not cell.is_in_room() { continue }
      edit ground = @ground[cell.index()]
      ground.is_by_desk = true
      if top_left.x <= x <= bottom_right.x and top_left.y <= y <= bottom_right.y {
        ground.is_blocked = true
      }
    }
  }
}

// One step of a search. `previous` is a position in the list of the steps that are settled.
data Step { cell: Cell, heading: Heading, cost: Int, previous: Int? }

// Lays the cheapest pipe from any of `starts` to any of `ends`, and returns its cells.
pub fn Grid.lay_pipe(edit self, starts: [Socket], ends: [Socket]) -> List<Cell> {
  steps = @cheapest_route(starts, ends)
  var cells: List<Cell> = [steps[0].cell.toward(steps[0].heading.opposite())]
  for step in steps {
    @ground[cells[cells.size - 1].index()].arms.push(step.heading)
    @ground[step.cell.index()].arms.push(step.heading.opposite())
    cells.push(step.cell)
  }

  cells
}

fn is_cheaper(a: Step, b: Step) -> Bool { a.cost < b.cost }

// This is Dijkstra's search, over each cell and the heading by which it's entered.
fn Grid.cheapest_route(self, starts: [Socket], ends: [Socket]) -> List<Step> {
  first_steps = starts.filter_map(start => @step(start.cell, start.heading, start.heading))
  var frontier = Heap.of(first_steps, is_cheaper)
  var settled = List<Step>(), is_settled = List.filled(columns * rows, [false; 4])
  loop {
    here = frontier.pop(is_cheaper) else fail NoRoute {}
    if is_settled[here.cell.index()][Int(here.heading)] { continue }
    is_settled[here.cell.index()][Int(here.heading)] = true
    settled.push(here)
    if @ground[here.cell.index()].is_blocked {
      if ends.any(end => end.cell == here.cell) { return trace_back(settled) }
      continue
    }

    for heading in Heading.all {
      if heading == here.heading.opposite() or not here.cell.toward(heading).is_in_room() {
        continue
      }

      next = @step(here.cell, here.heading, heading) else continue
      frontier.push(
        Step { ..next, cost: here.cost + next.cost, previous: settled.size - 1 },
        is_cheaper,
      )
    }
  }
}

fn Grid.step(self, from: Cell, entering: Heading, leaving: Heading) -> Step? {
  cost = try @ground[from.index()].cost(entering, leaving)
  Step { cell: from.toward(leaving), heading: leaving, cost, previous: none }
}

fn trace_back(settled: [Step]) -> List<Step> {
  var route: List<Step> = [settled[settled.size - 1]]
  while route[route.size - 1].previous is some(previous) { route.push(settled[previous]) }

  route.reversed()
}
