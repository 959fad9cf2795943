// The five desks and the one-way tubes between them.
import json { Json }
import random { Rng }

// The desks stand in a ring, in this order.
pub table Clerk | title: Str {
  you           | "You"
  pip           | "Pip"
  mabel         | "Mabel"
  wren          | "Wren"
  otto          | "Otto"
}

// Every desk has one tube of each lane. Three lead to other clerks, and the loop comes back.
pub table Lane | title: Str {
  short        | "Short tube"
  middle       | "Middle tube"
  long         | "Long tube"
  return_loop  | "Return loop"
}

pub Lane is Json

pub type Ticks = Int where 1 <= it <= 9

pub data Tube { from: Clerk, lane: Lane, to: Clerk, ticks: Ticks }

type Run { to: Clerk, ticks: Ticks }

// `runs` has each desk's tubes, in the order of the lanes.
pub type Network { runs: List<List<Run>> }
  where runs.size == Clerk.all.size and every desk in runs { desk.size == Lane.all.size }
  claim every from: Clerk { is_fair_desk(from, @runs[Int(from)]) }
  // Every desk is fed by three others, and by its own loop.
  claim every to: Clerk { @runs.count(desk => desk.any(run => run.to == to)) == 4 }

// Three tubes of 1 to 5 ticks lead to three other clerks, from the quickest to the slowest, and a
// loop of 7 to 9 ticks comes back.
spec fn is_fair_desk(from: Clerk, runs: [Run]) -> Bool {
  [short, middle, long, return_loop] = runs else return false
  1 <= short.ticks < middle.ticks < long.ticks <= 5
    and from != short.to
    and from != middle.to
    and from != long.to
    and short.to != middle.to
    and middle.to != long.to
    and long.to != short.to
    and return_loop.to == from
    and 7 <= return_loop.ticks <= 9
}

pub fn Network.tube(self, from: Clerk, lane: Lane) -> Tube {
  claim result.from == from and result.lane == lane
  claim Run { to: result.to, ticks: result.ticks } == @runs[Int(from)][Int(lane)]
  claim if lane == :return_loop {
    result.to == from and 7 <= result.ticks <= 9
  } else {
    result.to != from and 1 <= result.ticks <= 5
  }

  run = @runs[Int(from)][Int(lane)]
  Tube { from, lane, to: run.to, ticks: run.ticks }
}

pub fn Network.tubes_from(self, clerk: Clerk) -> List<Tube> {
  Lane.all.map(lane => @tube(clerk, lane))
}

pub fn Network.tubes(self) -> List<Tube> { Clerk.all.flat_map(clerk => @tubes_from(clerk)) }

// Each desk lacks a tube to one clerk, and no two desks lack the same one. So every clerk is fed by
// three others, and no seat starts out starved.
pub fn Network.generate(edit rng: Rng) -> Network {
  skipped = pair_off(edit rng)
  loop_ticks = rng.between(7, 9)
  var runs = List<List<Run>>()
  for at, from in Clerk.all {
    // Each desk so far feeds everyone but the clerk that it skips.
    invariant every to: Clerk {
      runs.count(desk => desk.any(run => run.to == to)) == skipped[..at].count(other => other != to)
    }

    var outgoing = runs_to_others(from, skipped[Int(from)], edit rng)
    outgoing.push(Run { to: from, ticks: loop_ticks })
    runs.push(outgoing)
  }

  Network { runs }
}

// Shuffles the clerks until none is in their own position.
fn pair_off(edit rng: Rng) -> List<Clerk> {
  claim is_permutation(result, Clerk.all)
  claim every clerk: Clerk { result.count(other => other != clerk) == 4 }
  claim every clerk: Clerk { result[Int(clerk)] != clerk }

  var clerks = Clerk.all.list()
  while Clerk.all.any(clerk => clerks[Int(clerk)] == clerk) { rng.shuffle(edit clerks) }

  clerks
}

// A tube across the room tends to be slower than one to the next desk, and a desk's tubes all take
// different times.
fn runs_to_others(from: Clerk, skipped: Clerk, edit rng: Rng) -> List<Run> {
  proved require skipped != from
  claim result.size == 3
  claim every run in result { run.to != from and run.to != skipped and 1 <= run.ticks <= 5 }
  claim every to: Clerk {
    result.any(run => run.to == to) == (to != from and to != skipped)
  }

  claim every later in 0..result.size {
    every earlier in 0..later {
      result[earlier].ticks < result[later].ticks and result[earlier].to != result[later].to
    }
  }

  var runs = List<Run>()
  for to in Clerk.all {
    if to == from or to == skipped { continue }
    is_neighbor = (Int(to) - Int(from)).abs() is 1 | 4
    times = if is_neighbor { [1, 2, 3] } else { [3, 4, 5] }
    unused = times.filter(ticks => not runs.any(run => run.ticks == ticks))
    runs.push(Run { to, ticks: unused[rng.below(unused.size)] })
  }

  runs.sorted_by(run => run.ticks)
}

// Whether `route` begins with `first`, and each later tube leaves the desk that the last one
// reached.
spec fn Network.is_route(self, route: [Tube], first: Tube) -> Bool {
  route.first() == first
    and every at in 1..route.size { route[at] == @tube(route[at - 1].to, route[at].lane) }
}

// Whether `way` leads back to the sender, and gets there with at least one of the `parcels` that
// were sent. A parcel is kept between each tube and the next.
pub spec fn Network.brings_back(self, way: [Tube], first: Tube, parcels: Int) -> Bool {
  @is_route(way, first) and way.last()?.to == first.from and parcels - (way.size - 1) >= 1
}

// Whether `way` is quicker than `other`, or as quick and past fewer rivals.
pub spec fn beats(way: [Tube], other: [Tube]) -> Bool {
  ticks_along(way) < ticks_along(other)
    or (ticks_along(way) == ticks_along(other) and way.size < other.size)
}

// Opening a canister takes no time, so a journey is as long as its tubes.
spec fn ticks_along(way: [Tube]) -> Int { way.sum(tube => tube.ticks) }

// The quickest way that a canister sent down `first` with `parcels` inside could return to its
// sender, starting with that tube. It comes that way only if the clerks along it choose to send it
// so.
pub fn Network.quickest_return(self, first: Tube, parcels: Int) -> List<Tube>? {
  claim if result is some(best) { @brings_back(best, first, parcels) }
  claim every way: List<Tube> {
    if @brings_back(way, first, parcels) { result is some(best) and not beats(way, best) }
  }

  var routes: List<List<Tube>> = [[first]]
  loop {
    invariant every route in routes { @is_route(route, first) }

    // Every way back begins with a route that's still to be tried.
    invariant every way: List<Tube> {
      if @brings_back(way, first, parcels) {
        any start in routes { begins_with(way, start) }
      }
    }

    quickest = try routes.find_min_by(route => (travel_time(route), route.size))

    // Going on only makes a route worse, so the first to get home is the best.
    prove every way: List<Tube> {
      every start in routes {
        if begins_with(way, start) { not beats(way, start) }
      }
    } by {
      never_beats_its_start(way, start)
    }

    route = routes.remove(quickest)

    // Each tube needs a parcel for the clerk at its end.
    if route.size > parcels { continue }
    reached = route[route.size - 1].to
    if reached == first.from { return route }
    onward = @tubes_from(reached).map(tube => route + [tube])

    // This route isn't home yet, so a way back that begins with it takes one of those tubes next.
    prove every way: List<Tube> {
      if @brings_back(way, first, parcels) and begins_with(way, route) {
        route.size < way.size and begins_with(way, onward[Int(way[route.size].lane)])
      }
    }

    routes += onward
  }
}

spec fn begins_with(way: [Tube], start: [Tube]) -> Bool {
  start.size <= way.size and way[..start.size] == start
}

proof fn never_beats_its_start(way: [Tube], start: [Tube]) {
  claim if begins_with(way, start) { not beats(way, start) }
}

pub fn travel_time(route: [Tube]) -> Int {
  claim result == ticks_along(route)

  route.sum(tube => tube.ticks)
}
