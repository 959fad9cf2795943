// How the rivals choose. They're given their own notebook and the map of the tubes, and this file
// doesn't import the game, so they have no way to see anything else.
import ./network { Clerk, Lane, Network, Tube }
import ./notebook { Clue, Notebook, hunch }
import ./parcels { Card, Kind, count_of, kind_of }
import ./scoring { gain, seal_points, seal_size, top_worth }
import ./turns { Move, loops_used }

// Each weight is in points of score.
data Habits {
  // What each tick of travel costs. It's negative for a clerk who likes a long wait.
  haste: F64 = 0.0,
  // How much they enjoy sending someone a canister without the kind that they seem to collect.
  spite: F64 = 0.5,
  // How much they want the canister to come straight back.
  homing: F64 = 0.5,
  // How much they count on a set growing. These differ, so that no kind is left uncontested.
  hope: F64 = 0.55,
}

table habits(clerk: Clerk) -> Habits {
  :you   => Habits {}
  :pip   => Habits { haste: 0.9, hope: 0.4 }
  :mabel => Habits { haste: -0.9, hope: 0.8 }
  :otto  => Habits { spite: 2.5, homing: 2.0, hope: 0.6 }
  :wren  => Habits { homing: 4.0 }
}

const usual_turns = 10

// Every rival avoids feeding a clerk who has had many turns already, which keeps the shares close.
const envy = 1.2

// Returns none unless the notebook's owner has a canister open.
pub fn choose(notes: Notebook, network: Network) -> Move? {
  // With a parcel in front of them, a rival keeps one, and sends any others down a tube they may
  // use.
  claim if notes.open is some(seen) and not seen.cards.is_empty() { result is not none }
  claim if result is some(move) {
    notes.open is some(seen)
      and seen.cards.any(card => kind_of(card) == move.keep)
      and (move.lane is none) == (every card in seen.cards { card == seen.cards[0] })
      and (move.lane != :return_loop or loops_used(notes.owner, notes.turns) < notes.loops)
  }

  claim never panics

  opening = try notes.open
  clues = notes.clues()
  mine = notes.collection()
  hope = habits(notes.owner).hope
  kept = try opening.cards.max_by(card => card_appeal(card, mine, clues, hope).sort_key())
  leftovers = opening.cards.filter(card => card != kept)
  Move { keep: kind_of(kept), lane: choose_lane(notes, network, mine + [kept], leftovers) }
}

// What a card scores now, a guess at what it will lead to, and a little for keeping it from someone
// else. The weights were tuned in simulated games against players who always take one kind.
fn card_appeal(card: Card, mine: [Card], clues: [Clue], hope: F64) -> F64 {
  kind = kind_of(card)
  held = count_of(kind, mine) + 1
  others = Clerk.all.map(clerk => hunch(clues, clerk, kind).expected)
  supply = max(F64(kind.copies - held) - others.sum(), 0.0)
  time_left = max(1.0 - F64(mine.size) / F64(usual_turns), 0.0)
  growth = hope * F64(held) * supply * time_left

  is_beaten = others.any(count => count > F64(held))
  seal_chance = if held > seal_size or is_beaten {
    0.0
  } else {
    (F64(held) / F64(seal_size)).powi(2)
  }

  denial = 0.5 * (others.max_by(count => count.sort_key()) else 0.0)
  F64(gain(mine, card)) + growth + denial + seal_chance * time_left * F64(seal_points)
}

fn choose_lane(notes: Notebook, network: Network, mine: [Card], leftovers: [Card]) -> Lane? {
  second_choice = try leftovers.map(card => gain(mine, card)).max()

  // An unused loop is worth nothing at the end, so a clerk gets less choosy about them.
  worth_a_loop = if mine.size < usual_turns - 3 { top_worth } else { 2 }
  if second_choice >= worth_a_loop and notes.loops_left() > 0 { return :return_loop }

  lanes: List<Lane> = [:short, :middle, :long]
  lanes.max_by(lane => {
    tube_appeal(network.tube(notes.owner, lane), notes, network, leftovers).sort_key()
  })
}

// How much a rival's habits draw them to send the leftovers down this tube.
fn tube_appeal(tube: Tube, notes: Notebook, network: Network, leftovers: [Card]) -> F64 {
  Habits { haste, spite, homing, .. } = habits(notes.owner)
  leads_back = network.tubes_from(tube.to).any(next => next.to == notes.owner)
  return_bonus = if leads_back and leftovers.size > 1 { homing } else { 0.0 }
  spite_bonus = spite * disappointment(tube.to, leftovers, notes.clues())
  return_bonus + spite_bonus - haste * F64(tube.ticks) - envy * F64(notes.known_turns(tube.to))
}

// How far the best of `cards` falls short of what `clerk` seems to want most.
fn disappointment(clerk: Clerk, cards: [Card], clues: [Clue]) -> F64 {
  wanted = Kind.all.map(kind => hunch(clues, clerk, kind).expected)
  (wanted.max() else 0.0) - (cards.map(card => wanted[Int(kind_of(card))]).max() else 0.0)
}

test "a clerk who was seen to take a gem is disappointed by a canister with none" {
  (letter, gem) = (0, 49)
  clues = [Clue { canister: :a, tick: 3, missing: [48], signers: [:pip] }]
  expect disappointment(:pip, [letter], clues) == 1.0
  expect disappointment(:pip, [letter, gem], clues) == 0.0
  expect disappointment(:wren, [letter], clues) == 0.0
}
