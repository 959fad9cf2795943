// The state of a draft, and the two things that change it: a tick of the clock, and a clerk's move.
import random
import ./network { Clerk, Lane, Network, Tube }
import ./parcels { Card, deck_size, kind_of }
import ./turns { Arrival, Canister, Move, Opening, Turn, loops_left }

pub type Place = inside(Canister) | held_by(Clerk)

pub type Refusal = nothing_open | not_in_canister | needs_tube | nothing_to_send | no_loops_left

pub type Game {
  pub readonly network: Network,
  pub readonly now: Int = 0,
  pub readonly turns: List<Turn> = [],
  // Where each card is.
  places: List<Place>,
  // Each canister's next stop, or none once it's empty.
  stops: List<Arrival?>,
}

// The same seed always gives the same tubes and the same deal. Each clerk starts with a canister.
pub fn Game.new(seed: Int) -> Game {
  var rng = random.new(seed)
  network = Network.generate(edit rng)
  var places =
    List.filled_by(deck_size, card => Place.inside(Canister.all[card % Canister.all.size]))
  rng.shuffle(edit places)
  Game { network, places, stops: Canister.all.map(canister => some(first_stop(canister))) }
}

fn first_stop(canister: Canister) -> Arrival {
  Arrival { canister, clerk: Clerk.all[Int(canister)], tick: 0 }
}

pub fn Game.cards_at(self, place: Place) -> List<Card> {
  var cards = List<Card>()
  for card in 0..deck_size {
    if @places[card] == place { cards.push(card) }
  }

  cards
}

pub fn Game.next_stop(self, canister: Canister) -> Arrival? { @stops[Int(canister)] }

pub fn Game.is_over(self) -> Bool { @stops.all(stop => stop is none) }

// The arrival at the head of the queue, if any canister is waiting to be opened.
pub fn Game.waiting(self) -> Arrival? {
  for stop in @stops {
    if stop is some(arrival) and arrival.tick == @now { return arrival }
  }

  none
}

pub fn Game.opening(self) -> Opening? {
  arrival = try @waiting()
  Opening {
    arrival,
    cards: @cards_at(:inside(arrival.canister)),
    slip: @turns.filter(turn => turn.canister() == arrival.canister).map(turn => turn.clerk()),
  }
}

// The clock stands still while a canister waits to be opened.
pub fn Game.tick(edit self) {
  if @waiting() is none and not @is_over() { @now += 1 }
}

// Makes a move for whichever clerk is at the head of the queue.
pub fn Game.play(edit self, move: Move) {
  opening = @opening() else fail Refusal.nothing_open
  kept =
    opening.cards.first_where(card => kind_of(card) == move.keep) else fail Refusal.not_in_canister
  tube = @tube_for(opening, move.lane)
  Arrival { canister, clerk, tick } = opening.arrival
  @places[kept] = :held_by(clerk)
  @stops[Int(canister)] = tube.map(it => Arrival { canister, clerk: it.to, tick: tick + it.ticks })
  @turns.push(Turn { opening, kept, tube })
}

fn Game.tube_for(self, opening: Opening, chosen: Lane?) -> Tube? {
  has_leftovers = opening.cards.size > 1
  lane = chosen else {
    if has_leftovers { fail Refusal.needs_tube }
    return none
  }

  clerk = opening.arrival.clerk
  if not has_leftovers { fail Refusal.nothing_to_send }
  if lane == :return_loop and loops_left(clerk, @turns) <= 0 { fail Refusal.no_loops_left }
  @network.tube(clerk, lane)
}
