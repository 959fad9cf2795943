import ./network { travel_time }
import ./parcels { Kind }
import ../testing/players { played, step }

fn all_cards(game: Game) -> List<Card> {
  inside = Canister.all.flat_map(canister => game.cards_at(:inside(canister)))
  (inside + Clerk.all.flat_map(clerk => game.cards_at(:held_by(clerk)))).sorted()
}

test "each clerk is dealt a canister of ten, and you open first" (seed: u32) {
  game = Game(seed)
  expect Canister.all.map(canister => game.cards_at(:inside(canister)).size) == [10, 10, 10, 10, 10]
  expect Canister.all.filter_map(canister => game.next_stop(canister)?.clerk) == Clerk.all
  expect game.waiting() == Arrival { canister: :a, clerk: :you, tick: 0 }
}

test "a game ends after fifty turns, and never loses a card" (seed: u32, lanes: List<Lane>) {
  var game = Game(seed)
  deck = all_cards(game)
  expect Set.of(deck).size == 50
  while step(edit game, lanes.get(game.turns.size) else :middle) { expect all_cards(game) == deck }

  expect game.turns.map(turn => turn.kept).sorted() == deck
}

test "a canister arrives on time, with its leftovers and a signed slip" (
  seed: u32,
  lanes: List<Lane>,
) {
  game = played(seed, lanes)
  for canister in Canister.all {
    journey = game.turns.filter(turn => turn.canister() == canister)
    for at in 1..journey.size {
      (sent, opened) = (journey[at - 1], journey[at])
      tube = sent.tube else panic("it wasn't sent on")
      expect (opened.tick() - sent.tick(), opened.clerk()) == (tube.ticks, tube.to)
      expect opened.opening.cards == sent.leftovers()
      expect opened.opening.slip == sent.opening.slip + [sent.clerk()]
    }
  }
}

test "simultaneous arrivals are opened in the order of their letters" (
  seed: u32,
  lanes: List<Lane>,
) {
  expect played(seed, lanes).turns.is_sorted_by(turn => (turn.tick(), turn.canister().letter))
}

test "a clerk who asks for the loop every time gets it just twice" (seed: u32) {
  tubes = played(seed, [Lane.return_loop; 50]).turns.filter_map(turn => turn.tube)
  for clerk in Clerk.all {
    expect tubes.count(tube => tube.from == clerk and tube.to == clerk) == 2
  }
}

test "a clerk with one loop or three gets just that many, from the same tubes and deal" (
  seed: u32,
) {
  loops: Loops = [1, 3, 2, 3, 1]
  (game, usual) = (Game(seed, loops: loops), Game(seed))
  expect game.network == usual.network and game.places == usual.places
  tubes = played(seed, [Lane.return_loop; 50], loops: loops).turns.filter_map(turn => turn.tube)
  expect Clerk.all.map(clerk => tubes.count(tube => tube.from == clerk and tube.to == clerk))
    == [1, 3, 2, 3, 1]
}

test "the clock waits for an open canister" {
  var game = Game(1)
  game.tick()
  expect game.now == 0
}

test "a move that breaks a rule is refused" {
  var game = Game(1)
  expect game.play(Move { keep: first_kind(game), lane: none }) fails Refusal.needs_tube
  for _ in 0..10 { _ = step(edit game, :return_loop) }

  expect game.play(Move { keep: :tea, lane: :short }) fails Refusal.nothing_open
  while game.waiting() is none { game.tick() }

  expect game.play(Move { keep: first_kind(game), lane: :return_loop }) fails Refusal.no_loops_left
  while game.turns.size < 49 { _ = step(edit game, :short) }
  while game.waiting() is none { game.tick() }

  last = first_kind(game)
  absent: Kind = if last == :tea { :gem } else { :tea }
  expect game.play(Move { keep: absent, lane: none }) fails Refusal.not_in_canister
  expect game.play(Move { keep: last, lane: :short }) fails Refusal.nothing_to_send
}

fn first_kind(game: Game) -> Kind {
  kind_of((game.opening() else panic("nothing is open")).cards[0])
}

// Sends the open canister down `lane`, and plays out every choice that the game then allows for it.
// Returns the tick of its soonest arrival at `home` up to `deadline`, and how many rivals opened
// it.
fn soonest_in_play(take game: Game, lane: Lane, home: Clerk, deadline: Int) -> (Int, Int)? {
  canister = (game.waiting() else panic("nothing is open")).canister
  game.play(Move { keep: first_kind(game), lane }) catch _ { return none }
  stop = game.next_stop(canister) else panic("it wasn't sent on")
  if stop.tick > deadline { return none }
  if stop.clerk == home { return (stop.tick, 0) }
  while game.waiting() != stop {
    if game.waiting() is none { game.tick() } else { _ = step(edit game, :long) }
  }

  (tick, rivals) =
    try Lane.all.filter_map(next => soonest_in_play(game, next, home, deadline)).min()
  (tick, rivals + 1)
}

test "at every turn, a way back is the soonest return that real moves can make" (
  seed: u32,
  lanes: List<Lane>,
) {
  var game = Game(seed)
  while not game.is_over() {
    here = game.waiting() else {
      game.tick()
      continue
    }

    for lane in [Lane.short, :middle, :long] {
      promised = game.way_back(lane).map(way => (game.now + travel_time(way), way.size - 1))
      deadline = promised?.0 else Int.max_value()
      expect soonest_in_play(game, lane, here.clerk, deadline) == promised
    }

    _ = step(edit game, lanes.get(game.turns.size) else :short)
  }
}
