// The state of a game, and the two things that change it: a tick of the clock, and a clerk's move.
import random
import ./network { Clerk, Lane, Network, Tube, beats }
import ./parcels { Card, Kind, deck_size, kind_of, whole_deck }
import ./turns {
  Arrival, Canister, Loops, Move, Opening, Turn, loops_left, loops_used, usual_loops,
}

pub type Place = inside(Canister) | held_by(Clerk)

pub table Refusal | reason: Str {
  nothing_open    | "No canister is open."
  not_in_canister | "That parcel isn't in this canister."
  needs_tube      | "Choose a tube for the rest."
  nothing_to_send | "That's the last parcel, so there's nothing to send."
  no_loops_left   | "You've used up your loops."
}

pub type Game {
  pub readonly network: Network,
  pub readonly loops: Loops,
  pub readonly now: Int = 0,
  pub readonly turns: List<Turn> = [],
  // Where each card is.
  places: List<Place>,
  // Each canister's next stop, or none once it's empty.
  stops: List<Arrival?>,
}
  claim @places.size == deck_size and @stops.size == Canister.all.size
  // No canister is ever overdue.
  claim every at, stop in @stops {
    if stop is some(arrival) { Int(arrival.canister) == at and arrival.tick >= @now }
  }
  // No card is stranded in a canister that has stopped moving.
  claim every place in @places {
    if place is :inside(canister) { @stops[Int(canister)] is not none }
  }
  // Nobody is sent an empty canister, which would leave them with no move.
  claim every canister: Canister {
    if @stops[Int(canister)] is not none { @places.has(:inside(canister)) }
  }
  // Canisters are opened in order of their ticks, and then of their letters.
  claim every at in 1..@turns.size {
    @turns[at - 1].opening.arrival.is_before(@turns[at].opening.arrival)
  }
  claim every stop in @stops {
    if stop is some(arrival) and @turns.last() is some(turn) {
      turn.opening.arrival.is_before(arrival)
    }
  }
  // Whoever kept a card still has it.
  claim every turn in @turns { @places[turn.kept] == :held_by(turn.opening.arrival.clerk) }
  // Nobody has a card that they didn't keep.
  claim every card, place in @places {
    if place is :held_by(_) {
      any turn in @turns { turn.kept == card }
    }
  }
  // No card changes canisters, so one that's left was seen by just those who opened its canister.
  claim every turn in @turns {
    every card: Card {
      if @places[card] is :inside(canister) {
        turn.opening.cards.has(card) == (turn.opening.arrival.canister == canister)
      }
    }
  }
  // Each parcel of a kind has either been kept once or is left. The shelf's proof needs this to
  // tell how many can be left once a seal has gone (`seal_is_covered`, in proofs/).
  claim every kind: Kind {
    @turns.count(turn => kind_of(turn.kept) == kind) + left_of(kind, @places) == kind.copies
  }
  // Every arrival, past or to come, is just where and when the canister's last tube brings it.
  claim every at, turn in @turns { is_on_time(turn.opening.arrival, @turns[..at]) }
  claim every stop in @stops {
    if stop is some(arrival) { is_on_time(arrival, @turns) }
  }
  // Each turn takes one card out of the canisters, so a game has fifty turns.
  claim @turns.size == @places.count(place => place is :held_by(_))
  // No turn adds more than the slowest tube to the length of a game.
  claim 0 <= @now <= 9 * @turns.size
  claim every stop in @stops {
    if stop is some(arrival) { arrival.tick <= 9 * @turns.size }
  }
  // A clerk only ever uses their own desk's tubes.
  claim every turn in @turns {
    if turn.tube is some(tube) { tube == @network.tube(turn.opening.arrival.clerk, tube.lane) }
  }
  // Nobody sends a canister straight back to their own desk more often than they're allowed.
  claim every clerk: Clerk {
    @turns.count(turn => turn.opening.arrival.clerk == clerk and turn.tube?.to == clerk)
      <= @loops[Int(clerk)]
  }

// How many of a kind are in the canisters. It takes the places and not a Game, so that Game's own
// claim can use it, and `play` can while the game is half changed.
spec fn left_of(kind: Kind, places: [Place]) -> Int {
  whole_deck.count(card => is_left(card, kind, places))
}

spec fn is_left(card: Card, kind: Kind, places: [Place]) -> Bool {
  kind_of(card) == kind and places.get(card) is some(:inside(_))
}

// `play` uses this to keep Game's claim that each parcel is kept or left.
proof fn keeping_leaves_one_fewer(kind: Kind, places: [Place], kept: Card, clerk: Clerk) {
  require places.size == deck_size and places[kept] is :inside(_)

  spec later = places.with_item_at(kept, :held_by(clerk))
  claim left_of(kind, later) == left_of(kind, places) - Int(kind_of(kept) == kind)

  count_differs_at(
    whole_deck,
    kept,
    card => is_left(card, kind, later),
    card => is_left(card, kind, places),
  )
}

// How many of a kind are really in the canisters. This and the next two are for the claims and
// proofs of supply.stet, which can't read `places`.
pub spec fn Game.left(self, kind: Kind) -> Int { left_of(kind, @places) }

pub spec fn Game.is_inside(self, card: Card, canister: Canister) -> Bool {
  @places[card] == :inside(canister)
}

pub spec fn Game.is_left(self, card: Card, kind: Kind) -> Bool { is_left(card, kind, @places) }

// A canister that hasn't yet been sent anywhere is due at tick 0, with the clerk who was dealt it.
spec fn is_on_time(arrival: Arrival, earlier: [Turn]) -> Bool {
  sent = earlier.filter(turn => turn.opening.arrival.canister == arrival.canister).last()
    else return arrival.tick == 0 and Int(arrival.clerk) == Int(arrival.canister)
  sent.tube is some(tube)
    and arrival.clerk == tube.to
    and arrival.tick == sent.opening.arrival.tick + tube.ticks
}

// The same seed always gives the same tubes and the same deal. Each clerk starts with a canister.
pub fn Game.new(seed: Int, loops: Loops = usual_loops) -> Game {
  claim result.loops == loops
  claim result.turns.is_empty()
    and result.waiting() == Arrival { canister: :a, clerk: :you, tick: 0 }

  var rng = random.new(seed)
  network = Network.generate(edit rng)
  var places =
    List.filled_by(deck_size, card => Place.inside(Canister.all[card % Canister.all.size]))

  // The first five cards go to the five canisters, so none starts out empty.
  prove every canister: Canister { places[Int(canister)] == :inside(canister) }

  // A shuffle keeps that true.
  prove every canister: Canister { places.has(:inside(canister)) }
  rng.shuffle(edit places)
  prove every canister: Canister { places.has(:inside(canister)) }
  Game { network, loops, places, stops: Canister.all.map(canister => some(first_stop(canister))) }
}

fn first_stop(canister: Canister) -> Arrival {
  Arrival { canister, clerk: Clerk.all[Int(canister)], tick: 0 }
}

pub fn Game.cards_at(self, place: Place) -> List<Card> {
  claim every card: Card { result.has(card) == (@places[card] == place) }
  claim every at in 1..result.size { result[at - 1] < result[at] }

  var cards = List<Card>()
  for card in 0..deck_size {
    if @places[card] == place { cards.push(card) }
  }

  cards
}

pub proof fn single_game_has_two_loops(seed: Int, clerk: Clerk) {
  claim Game(seed).loops[Int(clerk)] == 2
}

// Every card is in one canister or one collection, and in nothing else.
pub proof fn is_in_one_place(game: Game, card: Card, first: Place, second: Place) {
  claim any place: Place { game.cards_at(place).has(card) }
  claim if game.cards_at(first).has(card) and game.cards_at(second).has(card) { first == second }
}

pub fn Game.next_stop(self, canister: Canister) -> Arrival? {
  claim (result is none) == not @places.has(:inside(canister))
  claim if result is some(stop) { stop.canister == canister and is_on_time(stop, @turns) }

  @stops[Int(canister)]
}

pub fn Game.is_over(self) -> Bool {
  claim result == every place in @places { place is :held_by(_) }
  claim result == (@turns.size == 50)

  @stops.all(stop => stop is none)
}

// The arrival at the head of the queue, if any canister is waiting to be opened.
pub fn Game.waiting(self) -> Arrival? {
  claim if result is some(head) { head.tick == @now and @next_stop(head.canister) == head }
  claim every stop in @stops {
    if stop is some(due) and due.tick == @now { result is some(head) and not due.is_before(head) }
  }

  for stop in @stops {
    if stop is some(arrival) and arrival.tick == @now { return arrival }
  }

  none
}

// The turns on which a canister was opened.
pub spec fn Game.journey(self, canister: Canister) -> [Turn] {
  @turns.filter(turn => turn.opening.arrival.canister == canister)
}

pub fn Game.opening(self) -> Opening? {
  claim result?.arrival == @waiting()
  claim if result is some(seen) { seen.cards == @cards_at(:inside(seen.arrival.canister)) }

  // The slip has a signature for each time that this canister was opened, in order, and no others.
  claim if result is some(seen) {
    seen.slip == @journey(seen.arrival.canister).map(turn => turn.opening.arrival.clerk)
  }

  arrival = try @waiting()
  Opening {
    arrival,
    cards: @cards_at(:inside(arrival.canister)),
    slip: @turns.filter(turn => turn.canister() == arrival.canister).map(turn => turn.clerk()),
  }
}

// The best way for the open canister's leftovers to come back, if they're sent down `lane`. It's
// none if they can't.
pub fn Game.way_back(self, lane: Lane) -> List<Tube>? {
  claim if @opening() is some(seen) and result is some(best) {
    @network.brings_back(best, @network.tube(seen.arrival.clerk, lane), seen.cards.size - 1)
  }

  claim if @opening() is some(seen) {
    every way: List<Tube> {
      if @network.brings_back(way, @network.tube(seen.arrival.clerk, lane), seen.cards.size - 1) {
        result is some(best) and not beats(way, best)
      }
    }
  }

  opening = try @opening()
  @network.quickest_return(@network.tube(opening.arrival.clerk, lane), opening.cards.size - 1)
}

// The clock stands still while a canister waits to be opened.
pub fn Game.tick(edit self) {
  claim @now == old @now + if old (@waiting() is none and not @is_over()) { 1 } else { 0 }
  claim identical(@stops, old @stops) and identical(@places, old @places)
  claim @turns == old @turns and @network == old @network and @loops == old @loops

  if @waiting() is none and not @is_over() { @now += 1 }
}

pub spec fn Game.allows(self, move: Move) -> Bool {
  here = @waiting() else return false
  cards = @cards_at(:inside(here.canister))
  cards.any(card => kind_of(card) == move.keep)
    and (move.lane is none) == (cards.size == 1)
    and (move.lane != :return_loop or loops_used(here.clerk, @turns) < @loops[Int(here.clerk)])
}

// Makes a move for whichever clerk is at the head of the queue.
pub fn Game.play(edit self, move: Move) {
  claim succeeds == old @allows(move)
  claim if fails { identical(self, old self) }
  claim @now == old @now and @network == old @network and @loops == old @loops

  // The record gains one turn, which has just what its clerk saw.
  claim if succeeds {
    @turns.last() is some(turn) and @turns == old @turns + [turn] and old @opening() == turn.opening
  }

  // That turn has the tube that was chosen, so the move can be read back from the record.
  claim if succeeds and old @waiting() is some(here) {
    @turns.last() is some(turn)
      and turn.tube == move.lane.map(lane => @network.tube(here.clerk, lane))
      and turn.move() == move
  }

  // One card of the chosen kind goes from the open canister to its clerk, and no other card moves.
  claim if succeeds {
    old @waiting() is some(here)
      and @turns.last() is some(turn)
      and kind_of(turn.kept) == move.keep
      and (old @places)[turn.kept] == :inside(here.canister)
      and every card: Card {
        @places[card] == if card == turn.kept { :held_by(here.clerk) } else { (old @places)[card] }
      }
  }

  // The canister is due at the far end of the chosen tube after exactly that tube's ticks.
  claim if succeeds and old @waiting() is some(here) and move.lane is some(lane) {
    chosen = @network.tube(here.clerk, lane)
    @next_stop(here.canister) is some(next)
      and next.clerk == chosen.to
      and next.tick == @now + chosen.ticks
  }

  // No other canister is hurried, delayed or diverted.
  claim every other: Canister {
    if old @waiting()?.canister != other { @next_stop(other) == (old self).next_stop(other) }
  }

  opening = @opening() else fail Refusal.nothing_open
  kept =
    opening.cards.first_where(card => kind_of(card) == move.keep) else fail Refusal.not_in_canister
  tube = @tube_for(opening, move.lane)
  Arrival { canister, clerk, tick } = opening.arrival
  @places[kept] = :held_by(clerk)

  // A canister that's sent on had two cards, and one of them is still in it.
  prove if tube is not none {
    @places[opening.cards[if opening.cards[0] == kept { 1 } else { 0 }]] == :inside(canister)
  }

  // Any other keeps all that it had.
  prove every other: Canister {
    if other != canister and (old @places).has(:inside(other)) { @places.has(:inside(other)) }
  }

  prove every kind: Kind {
    left_of(kind, @places) == left_of(kind, old @places) - Int(kind_of(kept) == kind)
  } by {
    keeping_leaves_one_fewer(kind, old @places, kept, clerk)
  }

  @stops[Int(canister)] = tube.map(it => Arrival { canister, clerk: it.to, tick: tick + it.ticks })
  @turns.push(Turn { opening, kept, tube })
}

fn Game.tube_for(self, opening: Opening, chosen: Lane?) -> Tube? {
  has_leftovers = opening.cards.size > 1
  lane = chosen else {
    if has_leftovers { fail Refusal.needs_tube }
    return none
  }

  clerk = opening.arrival.clerk
  if not has_leftovers { fail Refusal.nothing_to_send }
  if lane == :return_loop and loops_left(clerk, @loops[Int(clerk)], @turns) <= 0 {
    fail Refusal.no_loops_left
  }

  @network.tube(clerk, lane)
}
