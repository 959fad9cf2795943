// The record of play: what each clerk found, kept and sent on.
import json { Json }
import ./network { Clerk, Lane, Tube }
import ./parcels { Card, Kind, deck_size, kind_of }

// Canisters that arrive on the same tick are opened in this order.
pub table Canister | letter: Str {
  a                | "A"
  b                | "B"
  c                | "C"
  d                | "D"
  e                | "E"
}

// A canister reaching a desk.
pub data Arrival { canister: Canister, clerk: Clerk, tick: Int }

pub fn Arrival.is_before(self, other: Arrival) -> Bool {
  claim result == ((@tick, @canister.letter) < (other.tick, other.canister.letter))

  @tick < other.tick or (@tick == other.tick and Int(@canister) < Int(other.canister))
}

// What a clerk sees on opening a canister. Everyone who has opened it before has signed its `slip`.
pub data Opening { arrival: Arrival, cards: List<Card>, slip: List<Clerk> }
  where cards.size <= deck_size

// A clerk's choice. There's no lane when the card that's kept is the canister's last.
pub data Move is Json { keep: Kind, lane: Lane? }

pub data Turn { opening: Opening, kept: Card, tube: Tube? }

pub fn Turn.clerk(self) -> Clerk { @opening.arrival.clerk }

pub fn Turn.canister(self) -> Canister { @opening.arrival.canister }

pub fn Turn.tick(self) -> Int { @opening.arrival.tick }

pub fn Turn.move(self) -> Move {
  claim result.keep == kind_of(@kept) and result.lane == @tube?.lane

  Move { keep: kind_of(@kept), lane: @tube?.lane }
}

pub fn Turn.leftovers(self) -> List<Card> { @opening.cards.filter(card => card != @kept) }

// What each clerk has in a single game. In a week, `merits.loops_after` may give one more or fewer.
// Without a limit, a clerk could loop one canister until they had all of it.
pub const usual_loop_count = 2

pub type LoopCount = Int where 1 <= it <= 3

// How many loops each clerk begins a game with, in the order of the desks.
pub type Loops = List<LoopCount> where it.size == Clerk.all.size

pub const usual_loops: Loops = Clerk.all.map(_ => usual_loop_count)

pub spec fn loops_used(clerk: Clerk, turns: [Turn]) -> Int {
  turns.count(turn => turn.opening.arrival.clerk == clerk and turn.tube?.lane == :return_loop)
}

pub fn loops_left(clerk: Clerk, allowed: LoopCount, turns: [Turn]) -> Int {
  claim result == allowed - loops_used(clerk, turns)

  allowed - turns.count(turn => turn.clerk() == clerk and turn.tube?.lane == :return_loop)
}
