// How many more of a kind you could still get. The true count would give away each parcel that a
// rival keeps, so this is the best case that follows from what you know.
import ./game { Game }
import ./notebook { Notebook }
import ./parcels { Kind, count_of }
import ./scoring { seal_size }
import ./standings { sealing_turn }
import ./turns { Canister }

pub fn still_to_be_had(kind: Kind, game: Game) -> Int {
  notes = Notebook(:you, game)
  sizes = Canister.all.map(canister => game.cards_at(:inside(canister)).size)
  with_rivals = if has_seal_gone(kind, game) { seal_size } else { 0 }
  min(
    most_inside(kind, notes, sizes),
    kind.copies - count_of(kind, notes.collection()) - with_rivals,
  )
}

fn has_seal_gone(kind: Kind, game: Game) -> Bool {
  sealing_turn(kind, game.turns) is some(turn) and turn.clerk() != :you
}

// The most of a kind that the canisters could hold, given how many parcels each has. At best, the
// rivals took every other kind first.
fn most_inside(kind: Kind, notes: Notebook, sizes: [Int]) -> Int {
  var in_opened = 0, unopened_room = 0
  for canister in Canister.all {
    size = sizes[Int(canister)]
    match notes.last_seen_in(canister) {
      some(cards) => in_opened += min(count_of(kind, cards), size)
      none => unopened_room += size
    }
  }

  in_opened + min(count_of(kind, notes.never_seen()), unopened_room)
}
