fn generated(seed: u32) -> Network {
  var rng = random.new(seed)
  Network.generate(edit rng)
}

test "every desk feeds three others and itself, and is fed as often" (seed: u32) {
  network = generated(seed)
  for clerk in Clerk.all {
    expect Set.of(network.tubes_from(clerk).map(tube => tube.to)).size == 4
    expect network.tube(clerk, :return_loop).to == clerk
    expect network.tubes().count(tube => tube.to == clerk) == 4
  }
}

test "a desk's lanes run from quickest to slowest" (seed: u32, clerk: Clerk) {
  times = generated(seed).tubes_from(clerk).map(tube => tube.ticks)
  expect times[0] < times[1] < times[2] < times[3]
}

test "a tube takes 1 to 5 ticks, and a loop 7 to 9" (seed: u32) {
  for tube in generated(seed).tubes() {
    if tube.to == tube.from { expect 7 <= tube.ticks <= 9 } else { expect 1 <= tube.ticks <= 5 }
  }
}

test "each of those times turns up in some office" {
  tubes = List.filled_by(30, seed => generated(u32(seed))).flat_map(network => network.tubes())
  expect Set.of(tubes.map(tube => Int(tube.ticks))) == Set.of([1, 2, 3, 4, 5, 7, 8, 9])
}

// Tries every walk of a canister that reaches `from` with `parcels` inside. Returns the fewest
// ticks to `home`, and then the fewest rivals.
fn soonest(network: Network, from: Clerk, home: Clerk, parcels: Int) -> (Int, Int)? {
  if parcels == 0 { return none }
  if from == home { return (0, 0) }
  network.tubes_from(from)
    .filter_map(tube => {
      (ticks, rivals) = try soonest(network, tube.to, home, parcels - 1)
      (ticks + tube.ticks, rivals + 1)
    })
    .min()
}

type Leftovers = Int where 0 <= it <= 9

test "the quickest return is a real route, and none is quicker" (
  seed: u32,
  clerk: Clerk,
  lane: Lane,
  parcels: Leftovers,
) {
  network = generated(seed)
  first = network.tube(clerk, lane)
  found = network.quickest_return(first, parcels)
  expect soonest(network, first.to, clerk, parcels)
    == found.map(route => (travel_time(route) - first.ticks, route.size - 1))

  route = found else return
  expect route[0] == first and route.last()?.to == clerk
  for at in 1..route.size {
    expect route[at] == network.tube(route[at - 1].to, route[at].lane)
  }
}
