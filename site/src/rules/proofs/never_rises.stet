// Why a figure never rises, as `never_rises` claims.
//
// This compares a `game` with the `later` one that a tick or a move leads to. Your notebook is
// `notes` before that and `next` after it. A figure is the smaller of two bounds, so it's enough
// that neither rises, and that both fall by one when you keep a parcel of that kind.
// - `canisters_fall` shows that for the bound from the canisters, in steps 1 to 4.
// - `figure_falls` adds the bound from the seal, in step 5.
//
// The hard case is a canister that you open for the first time, since it then counts for what you
// find there. Step 3 shows that the unopened ones count for at least that much less.
part of supply

// Step 1. A tick or a move takes at most one card out of a canister, and puts none in.

spec fn is_moved(game: Game, later: Game, turn: Turn) -> Bool {
  later.turns == game.turns + [turn]
    and game.opening() == turn.opening
    and game.is_inside(turn.kept, turn.canister())
    and every card: Card {
      every canister: Canister {
        later.is_inside(card, canister) == (card != turn.kept and game.is_inside(card, canister))
      }
    }
}

spec fn is_unmoved(game: Game, later: Game) -> Bool {
  later.turns == game.turns
    and (game.opening() is none or later.opening() == game.opening())
    and every card: Card {
      every canister: Canister {
        later.is_inside(card, canister) == game.is_inside(card, canister)
      }
    }
}

// `later` is the game after one tick, one move, or a move that was refused.
spec fn follows(game: Game, later: Game) -> Bool {
  is_unmoved(game, later) or (later.turns.last() is some(turn) and is_moved(game, later, turn))
}

// Whether it was a move of yours, on which you kept this kind from this canister.
spec fn you_took(canister: Canister, kind: Kind, game: Game, later: Game) -> Bool {
  later.turns.size > game.turns.size
    and later.turns.last() is some(turn)
    and turn.clerk() == :you
    and turn.canister() == canister
    and kind_of(turn.kept) == kind
}

proof fn inside_shrinks(kind: Kind, game: Game, later: Game, canister: Canister) {
  require follows(game, later)
  claim later.cards_at(:inside(canister)).size <= game.cards_at(:inside(canister)).size
  claim really_in(canister, kind, later, whole_deck) + Int(you_took(canister, kind, game, later))
    <= really_in(canister, kind, game, whole_deck)

  spec before = game.cards_at(:inside(canister))
  spec now = later.cards_at(:inside(canister))
  ascending_is_distinct(now)
  prove every card in now {
    later.is_inside(card, canister) and game.is_inside(card, canister) and before.has(card)
  }

  part_is_no_more(kind, now, before)
  listed_are_inside(kind, game, canister, before)
  listed_are_inside(kind, later, canister, now)
  if you_took(canister, kind, game, later) and later.turns.last() is some(turn) {
    prove is_moved(game, later, turn)
    prove not now.has(turn.kept) and before.has(turn.kept)
    distinct_push(now, turn.kept, card => card)
    part_is_no_more(kind, now + [turn.kept], before)
  }
}

// Step 2. Your notebook forgets nothing. What it says of a canister either stays as it was, or
// becomes just what's in it.

// Your notebook gains the turn if it was yours, and nothing else that you've finished with.
spec fn notes_follow(notes: Notebook, next: Notebook, game: Game, later: Game) -> Bool {
  if later.turns.size > game.turns.size
      and later.turns.last() is some(turn)
      and turn.clerk() == :you {
    next.turns == notes.turns + [turn]
      and notes.open == turn.opening
      and is_moved(game, later, turn)
  } else {
    next.turns == notes.turns and (notes.open is none or next.open == notes.open)
  }
}

proof fn notebook_follows(game: Game, later: Game, notes: Notebook, next: Notebook) {
  require follows(game, later), notes == Notebook(:you, game), next == Notebook(:you, later)
  claim notes_follow(notes, next, game, later)
}

proof fn seen_stays_seen(game: Game, later: Game, notes: Notebook, next: Notebook, card: Card) {
  require notes_follow(notes, next, game, later)
  claim if notes.has_seen(card) { next.has_seen(card) }
}

// What you last saw in a canister is what's in it now, and you've seen each of those cards.
spec fn is_fresh(canister: Canister, next: Notebook, later: Game) -> Bool {
  next.last_seen_in(canister) is some(seen)
    and seen.all_distinct(card => card)
    and (every card: Card { seen.has(card) == later.is_inside(card, canister) })
    and (every card in seen { next.has_seen(card) })
}

proof fn distinct_leftovers(cards: [Card], kept: Card) {
  require cards.all_distinct(card => card)
  claim cards.filter(card => card != kept).all_distinct(card => card)
}

// You know what's in a canister that you've just sent.
proof fn sent_is_fresh(game: Game, later: Game, next: Notebook, turn: Turn) {
  require is_moved(game, later, turn),
    next.turns.last() == turn,
    next.open?.arrival.canister != turn.canister()
  claim is_fresh(turn.canister(), next, later)

  ascending_is_distinct(turn.opening.cards)
  distinct_leftovers(turn.opening.cards, turn.kept)
  prove next.last_seen_in(turn.canister()) == turn.leftovers()
  prove every card in turn.leftovers() {
    turn.opening.cards.has(card) and card != turn.kept and game.is_inside(card, turn.canister())
  }
}

proof fn is_fresh_or_as_it_was(
  kind: Kind,
  game: Game,
  later: Game,
  notes: Notebook,
  next: Notebook,
  canister: Canister,
) {
  require notes_follow(notes, next, game, later), next == Notebook(:you, later)
  claim is_fresh(canister, next, later)
    or (next.last_seen_in(canister) == notes.last_seen_in(canister)
      and not you_took(canister, kind, game, later))
  claim if you_took(canister, kind, game, later) { not is_unopened(canister, notes) }

  if next.open?.arrival.canister != canister
      and later.turns.size > game.turns.size
      and later.turns.last() is some(turn)
      and turn.clerk() == :you
      and turn.canister() == canister {
    sent_is_fresh(game, later, next, turn)
  }
}

// Step 3. A canister is found when you first open it. Its cards then leave those that you've never
// seen.

spec fn is_found(canister: Canister, notes: Notebook, next: Notebook) -> Bool {
  is_unopened(canister, notes) and not is_unopened(canister, next)
}

// The cards of a kind in a canister that you've just opened for the first time.
spec fn found_in(
  canister: Canister,
  kind: Kind,
  notes: Notebook,
  next: Notebook,
  later: Game,
  cards: [Card],
) -> Int {
  if is_found(canister, notes, next) { really_in(canister, kind, later, cards) } else { 0 }
}

proof fn found_is_newly_seen(
  game: Game,
  later: Game,
  notes: Notebook,
  next: Notebook,
  canister: Canister,
  card: Card,
) {
  require follows(game, later), notes == Notebook(:you, game), next == Notebook(:you, later)
  claim if is_found(canister, notes, next) and later.is_inside(card, canister) {
    next.has_seen(card) and not notes.has_seen(card)
  }

  if is_found(canister, notes, next) and later.is_inside(card, canister) {
    notes_are_true(game, notes, canister, card)
  }
}

// What's found in a canister comes out of the cards that you'd never seen.
proof fn unseen_shrinks(kind: Kind, later: Game, notes: Notebook, next: Notebook, cards: [Card]) {
  require every card: Card {
    if notes.has_seen(card) { next.has_seen(card) }
  }

  require every card: Card {
    every canister: Canister {
      if is_found(canister, notes, next) and later.is_inside(card, canister) {
        next.has_seen(card) and not notes.has_seen(card)
      }
    }
  }

  claim unseen_among(kind, next, cards)
      + Canister.all.sum(canister => found_in(canister, kind, notes, next, later, cards))
    <= unseen_among(kind, notes, cards)

  if cards.size > 0 {
    unseen_shrinks(kind, later, notes, next, cards[..cards.size - 1])
  }
}

// Step 4. Each canister counts for no more than before, but for what was found in it. Added up with
// step 3, that keeps `most_inside` from rising.

// What's found in a canister is paid for by the room that it took among the unopened.
spec fn is_no_fuller(
  canister: Canister,
  kind: Kind,
  game: Game,
  later: Game,
  notes: Notebook,
  next: Notebook,
  sizes: [Size],
  next_sizes: [Size],
) -> Bool {
  found = found_in(canister, kind, notes, next, later, whole_deck)
  most_in(canister, kind, next, next_sizes) + Int(you_took(canister, kind, game, later))
      <= most_in(canister, kind, notes, sizes) + found
    and unopened_in(canister, next, next_sizes) + found <= unopened_in(canister, notes, sizes)
}

proof fn canister_falls(
  canister: Canister,
  kind: Kind,
  game: Game,
  later: Game,
  notes: Notebook,
  next: Notebook,
  sizes: [Size],
  next_sizes: [Size],
) {
  require follows(game, later), notes == Notebook(:you, game), next == Notebook(:you, later)
  require are_sizes(sizes, game), are_sizes(next_sizes, later)
  claim is_no_fuller(canister, kind, game, later, notes, next, sizes, next_sizes)

  notebook_follows(game, later, notes, next)
  is_fresh_or_as_it_was(kind, game, later, notes, next, canister)
  inside_shrinks(kind, game, later, canister)
  canister_is_covered(kind, game, notes, sizes, canister)
  if is_fresh(canister, next, later) and next.last_seen_in(canister) is some(seen) {
    spec listed = later.cards_at(:inside(canister))
    listed_are_inside(kind, later, canister, listed)
    part_is_no_more(kind, seen, listed)
  }
}

proof fn canisters_fall(
  kind: Kind,
  game: Game,
  later: Game,
  notes: Notebook,
  next: Notebook,
  sizes: [Size],
  next_sizes: [Size],
) {
  require follows(game, later), notes == Notebook(:you, game), next == Notebook(:you, later)
  require are_sizes(sizes, game), are_sizes(next_sizes, later)
  claim most_inside(kind, next, next_sizes)
      + Canister.all.count(canister => you_took(canister, kind, game, later))
    <= most_inside(kind, notes, sizes)

  notebook_follows(game, later, notes, next)
  prove every card: Card {
    if notes.has_seen(card) { next.has_seen(card) }
  } by {
    seen_stays_seen(game, later, notes, next, card)
  }

  prove every card: Card {
    every canister: Canister {
      if is_found(canister, notes, next) and later.is_inside(card, canister) {
        next.has_seen(card) and not notes.has_seen(card)
      }
    }
  } by {
    found_is_newly_seen(game, later, notes, next, canister, card)
  }

  unseen_shrinks(kind, later, notes, next, whole_deck)
  prove every canister: Canister {
    is_no_fuller(canister, kind, game, later, notes, next, sizes, next_sizes)
  } by {
    canister_falls(canister, kind, game, later, notes, next, sizes, next_sizes)
  }
}

// Step 5. A seal that has gone stays gone, and your count of a kind rises only when you keep one.
// So the bound from the seal falls along with the other.

proof fn seal_stays_gone(kind: Kind, game: Game, later: Game) {
  require follows(game, later)
  claim if has_seal_gone(kind, game) { has_seal_gone(kind, later) }

  seal_stays_won(kind, game.turns, later.turns)
}

proof fn you_keep_one(kind: Kind, game: Game, later: Game) {
  require follows(game, later)
  claim kept_by(:you, kind, later.turns)
    == kept_by(:you, kind, game.turns)
      + Canister.all.count(canister => you_took(canister, kind, game, later))
}

proof fn figure_falls(kind: Kind, game: Game, later: Game) {
  require follows(game, later)
  claim kept_by(:you, kind, later.turns) >= kept_by(:you, kind, game.turns)
  claim kept_by(:you, kind, later.turns) + still_to_be_had(kind, later)
    <= kept_by(:you, kind, game.turns) + still_to_be_had(kind, game)

  seal_stays_gone(kind, game, later)
  you_keep_one(kind, game, later)
  canisters_fall(
    kind,
    game,
    later,
    Notebook(:you, game),
    Notebook(:you, later),
    sizes_in(game),
    sizes_in(later),
  )
}
