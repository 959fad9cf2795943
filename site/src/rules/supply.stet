// How many more of a kind you could still get. The true count would give away each parcel that a
// rival keeps, so this is the best case that follows from what you know.
import ./game { Game }
import ./network { Clerk }
import ./notebook { Notebook }
import ./parcels { Card, Kind, count_of, deck_is_in_order, kind_of, whole_deck }
import ./scoring { seal_size }
import ./standings { kept_by, seal_stays_won, sealing_turn }
import ./turns { Canister, Move, Turn }

part proofs/never_too_low
part proofs/never_rises

pub fn still_to_be_had(kind: Kind, game: Game) -> Int {
  // It never tells you to give up on a parcel that's still there.
  claim result >= game.left(kind) >= 0
  claim kept_by(:you, kind, game.turns) + result <= kind.copies

  notes = Notebook(:you, game)
  sizes = sizes_in(game)
  with_rivals = if has_seal_gone(kind, game) { seal_size } else { 0 }
  prove count_of(kind, notes.collection()) == kept_by(:you, kind, game.turns)

  // proofs/never_too_low.stet shows that each of the two bounds covers what's left.
  proof canisters_are_covered(kind, game, notes, sizes)
  proof seal_is_covered(kind, game)
  min(
    most_inside(kind, notes, sizes),
    kind.copies - count_of(kind, notes.collection()) - with_rivals,
  )
}

// Two games may differ in what's in the canisters and in what each rival kept. If you've seen and
// done the same in both, the canisters are as full and the same seals have gone, then the figures
// are the same.
pub proof fn shelf_never_peeks(kind: Kind, game: Game, other: Game) {
  require Notebook(:you, game) == Notebook(:you, other)
  require every canister: Canister {
    game.cards_at(:inside(canister)).size == other.cards_at(:inside(canister)).size
  }

  require has_seal_gone(kind, game) == has_seal_gone(kind, other)
  claim still_to_be_had(kind, game) == still_to_be_had(kind, other)
}

// A game changes only by a move, which may be any clerk's, or by a tick.
fn after(take game: Game, move: Move?) -> Game {
  if move is some(made) {
    game.play(made) catch _ { return game }
  } else {
    game.tick()
  }

  game
}

// proofs/never_rises.stet has the argument.
pub proof fn never_rises(kind: Kind, game: Game, move: Move?) {
  spec later = after(game, move)
  claim still_to_be_had(kind, later) <= still_to_be_had(kind, game)

  // The boxes that are filled or open never grow in number, so none that's crossed out comes back.
  claim kept_by(:you, kind, later.turns) + still_to_be_had(kind, later)
    <= kept_by(:you, kind, game.turns) + still_to_be_had(kind, game)

  figure_falls(kind, game, later)
}

fn sizes_in(game: Game) -> List<Size> {
  claim are_sizes(result, game)

  Canister.all.map(canister => game.cards_at(:inside(canister)).size)
}

fn has_seal_gone(kind: Kind, game: Game) -> Bool {
  sealing_turn(kind, game.turns) is some(turn) and turn.clerk() != :you
}

// The most of a kind that the canisters could hold, given how many parcels each has. At best, the
// rivals took every other kind first.
fn most_inside(kind: Kind, notes: Notebook, sizes: [Size]) -> Int {
  proved require sizes.size == Canister.all.size
  claim result
    == Canister.all.sum(canister => most_in(canister, kind, notes, sizes)) + min(
      never_seen(kind, notes),
      Canister.all.sum(canister => unopened_in(canister, notes, sizes)),
    )

  var in_opened = 0, unopened_room = 0
  for canister in Canister.all {
    size = sizes[Int(canister)]
    match notes.last_seen_in(canister) {
      some(cards) => in_opened += min(count_of(kind, cards), size)
      none => unopened_room += size
    }
  }

  in_opened + min(never_seen(kind, notes), unopened_room)
}

spec fn most_in(canister: Canister, kind: Kind, notes: Notebook, sizes: [Size]) -> Int {
  seen = notes.last_seen_in(canister) else return 0
  min(count_of(kind, seen), sizes[Int(canister)])
}

spec fn unopened_in(canister: Canister, notes: Notebook, sizes: [Size]) -> Int {
  if notes.last_seen_in(canister) is none { sizes[Int(canister)] } else { 0 }
}

fn never_seen(kind: Kind, notes: Notebook) -> Int {
  whole_deck.count(card => kind_of(card) == kind and not notes.has_seen(card))
}
