// Why a figure is never too low, and then why it never rises.
part of supply

proof fn part_is_no_more(kind: Kind, cards: [Card], whole: [Card]) {
  require cards.all_distinct(card => card), every card in cards { whole.has(card) }
  claim cards.size <= whole.size and count_of(kind, cards) <= count_of(kind, whole)

  pigeonhole(cards, card => card, whole)
  pigeonhole(
    cards.filter(card => kind_of(card) == kind),
    card => card,
    whole.filter(card => kind_of(card) == kind),
  )
}

proof fn ascending_is_distinct(cards: [Card]) {
  require every at in 1..cards.size { cards[at - 1] < cards[at] }
  claim cards.all_distinct(card => card)
}

proof fn distinct_inside(game: Game, canister: Canister, cards: [Card]) {
  require cards.all_distinct(card => card)
  claim cards.filter(card => game.is_inside(card, canister)).all_distinct(card => card)
}

// What's in a canister was there when you last saw it. If you never have, you've seen none of it.
proof fn notes_are_true(game: Game, notes: Notebook, canister: Canister, card: Card) {
  require notes == Notebook(:you, game) and game.is_inside(card, canister)
  claim if notes.last_seen_in(canister) is some(seen) { seen.has(card) }
  claim if notes.last_seen_in(canister) is none { not notes.has_seen(card) }

  prove every turn in notes.turns {
    turn.opening.cards.has(card) == (turn.canister() == canister)
  }

  prove every turn in notes.turns {
    if turn.canister() == canister { turn.leftovers().has(card) }
  }
}

spec fn really_in(canister: Canister, kind: Kind, game: Game, cards: [Card]) -> Int {
  cards.count(card => kind_of(card) == kind and game.is_inside(card, canister))
}

proof fn left_is_inside(kind: Kind, game: Game, cards: [Card]) {
  claim cards.count(card => game.is_left(card, kind))
    == Canister.all.sum(canister => really_in(canister, kind, game, cards))
}

proof fn listed_are_inside(kind: Kind, game: Game, canister: Canister, listed: [Card]) {
  require listed == game.cards_at(:inside(canister))
  claim count_of(kind, listed) == really_in(canister, kind, game, whole_deck)

  spec inside = whole_deck.filter(card => game.is_inside(card, canister))
  deck_is_in_order()
  ascending_is_distinct(whole_deck)
  ascending_is_distinct(listed)
  distinct_inside(game, canister, whole_deck)
  filter_is(whole_deck, card => game.is_inside(card, canister))
  prove every card: Card { whole_deck[card] == card and whole_deck.has(card) }
  part_is_no_more(kind, listed, inside)
  part_is_no_more(kind, inside, listed)
  prove count_of(kind, inside) == really_in(canister, kind, game, whole_deck)
}

spec fn are_sizes(sizes: [Size], game: Game) -> Bool {
  sizes.size == 5 and every canister: Canister {
    sizes[Int(canister)] == game.cards_at(:inside(canister)).size
  }
}

proof fn canister_is_covered(
  kind: Kind,
  game: Game,
  notes: Notebook,
  sizes: [Size],
  canister: Canister,
) {
  require notes == Notebook(:you, game) and are_sizes(sizes, game)
  claim really_in(canister, kind, game, whole_deck)
    <= most_in(canister, kind, notes, sizes) + unopened_in(canister, notes, sizes)

  spec listed = game.cards_at(:inside(canister))
  listed_are_inside(kind, game, canister, listed)
  ascending_is_distinct(listed)
  if notes.last_seen_in(canister) is some(seen) {
    prove every card in listed { seen.has(card) } by { notes_are_true(game, notes, canister, card) }
    part_is_no_more(kind, listed, seen)
  }
}

spec fn unseen_among(kind: Kind, notes: Notebook, cards: [Card]) -> Int {
  cards.count(card => kind_of(card) == kind and not notes.has_seen(card))
}

spec fn is_unopened(canister: Canister, notes: Notebook) -> Bool {
  notes.last_seen_in(canister) is none
}

// The canisters that you haven't opened share the cards that you've never seen.
proof fn unopened_are_unseen(kind: Kind, game: Game, notes: Notebook, cards: [Card]) {
  require notes == Notebook(:you, game)
  claim Canister.all.sum(canister => if is_unopened(canister, notes) {
    really_in(canister, kind, game, cards)
  } else {
    0
  }) <= unseen_among(kind, notes, cards)

  if cards.last() is some(card) {
    unopened_are_unseen(kind, game, notes, cards[..cards.size - 1])
    prove every canister: Canister {
      if game.is_inside(card, canister) and is_unopened(canister, notes) {
        not notes.has_seen(card)
      }
    } by {
      if game.is_inside(card, canister) { notes_are_true(game, notes, canister, card) }
    }
  }
}

proof fn canisters_are_covered(kind: Kind, game: Game, notes: Notebook, sizes: [Size]) {
  require notes == Notebook(:you, game) and are_sizes(sizes, game)
  claim game.left(kind) <= most_inside(kind, notes, sizes)

  left_is_inside(kind, game, whole_deck)
  unopened_are_unseen(kind, game, notes, whole_deck)
  prove every canister: Canister {
    really_in(canister, kind, game, whole_deck)
      <= most_in(canister, kind, notes, sizes) + unopened_in(canister, notes, sizes)
  } by {
    canister_is_covered(kind, game, notes, sizes, canister)
  }
}

proof fn two_clerks_kept(kind: Kind, rival: Clerk, turns: [Turn]) {
  require rival != :you
  claim kept_by(:you, kind, turns) + kept_by(rival, kind, turns)
    <= turns.count(turn => kind_of(turn.kept) == kind)
}

proof fn seal_is_covered(kind: Kind, game: Game) {
  claim game.left(kind)
    <= kind.copies - kept_by(:you, kind, game.turns) - if has_seal_gone(kind, game) { 3 } else { 0 }

  if sealing_turn(kind, game.turns) is some(won) and won.clerk() != :you {
    prove kept_by(won.clerk(), kind, game.turns) >= 3
    two_clerks_kept(kind, won.clerk(), game.turns)
  }
}

spec fn is_moved(game: Game, later: Game, turn: Turn) -> Bool {
  later.turns == game.turns + [turn]
    and game.opening() == turn.opening
    and game.is_inside(turn.kept, turn.canister())
    and every card: Card {
      every canister: Canister {
        later.is_inside(card, canister) == (card != turn.kept and game.is_inside(card, canister))
      }
    }
}

spec fn is_unmoved(game: Game, later: Game) -> Bool {
  later.turns == game.turns
    and (game.opening() is none or later.opening() == game.opening())
    and every card: Card {
      every canister: Canister {
        later.is_inside(card, canister) == game.is_inside(card, canister)
      }
    }
}

// `later` is the game after one tick, one move, or a move that was refused.
spec fn follows(game: Game, later: Game) -> Bool {
  is_unmoved(game, later) or (later.turns.last() is some(turn) and is_moved(game, later, turn))
}

// Whether the step was one on which you kept this kind from this canister.
spec fn you_took(canister: Canister, kind: Kind, game: Game, later: Game) -> Bool {
  later.turns.size > game.turns.size
    and later.turns.last() is some(turn)
    and turn.clerk() == :you
    and turn.canister() == canister
    and kind_of(turn.kept) == kind
}

proof fn inside_shrinks(kind: Kind, game: Game, later: Game, canister: Canister) {
  require follows(game, later)
  claim later.cards_at(:inside(canister)).size <= game.cards_at(:inside(canister)).size
  claim really_in(canister, kind, later, whole_deck) + Int(you_took(canister, kind, game, later))
    <= really_in(canister, kind, game, whole_deck)

  spec before = game.cards_at(:inside(canister))
  spec now = later.cards_at(:inside(canister))
  ascending_is_distinct(now)
  prove every card in now {
    later.is_inside(card, canister) and game.is_inside(card, canister) and before.has(card)
  }

  part_is_no_more(kind, now, before)
  listed_are_inside(kind, game, canister, before)
  listed_are_inside(kind, later, canister, now)
  if you_took(canister, kind, game, later) and later.turns.last() is some(turn) {
    prove is_moved(game, later, turn)
    prove not now.has(turn.kept) and before.has(turn.kept)
    distinct_push(now, turn.kept, card => card)
    part_is_no_more(kind, now + [turn.kept], before)
  }
}

// Your notebook gains the turn if it was yours, and nothing else that you've finished with.
spec fn notes_follow(notes: Notebook, next: Notebook, game: Game, later: Game) -> Bool {
  if later.turns.size > game.turns.size
      and later.turns.last() is some(turn)
      and turn.clerk() == :you {
    next.turns == notes.turns + [turn]
      and notes.open == turn.opening
      and is_moved(game, later, turn)
  } else {
    next.turns == notes.turns and (notes.open is none or next.open == notes.open)
  }
}

proof fn notebook_follows(game: Game, later: Game, notes: Notebook, next: Notebook) {
  require follows(game, later), notes == Notebook(:you, game), next == Notebook(:you, later)
  claim notes_follow(notes, next, game, later)
}

proof fn seen_stays_seen(game: Game, later: Game, notes: Notebook, next: Notebook, card: Card) {
  require notes_follow(notes, next, game, later)
  claim if notes.has_seen(card) { next.has_seen(card) }
}

// What you last saw in a canister is what's in it now, and you've seen each of those cards.
spec fn is_fresh(canister: Canister, next: Notebook, later: Game) -> Bool {
  next.last_seen_in(canister) is some(seen)
    and seen.all_distinct(card => card)
    and (every card: Card { seen.has(card) == later.is_inside(card, canister) })
    and (every card in seen { next.has_seen(card) })
}

proof fn distinct_leftovers(cards: [Card], kept: Card) {
  require cards.all_distinct(card => card)
  claim cards.filter(card => card != kept).all_distinct(card => card)
}

proof fn sent_is_fresh(game: Game, later: Game, next: Notebook, turn: Turn) {
  require is_moved(game, later, turn),
    next.turns.last() == turn,
    next.open?.arrival.canister != turn.canister()
  claim is_fresh(turn.canister(), next, later)

  ascending_is_distinct(turn.opening.cards)
  distinct_leftovers(turn.opening.cards, turn.kept)
  prove next.last_seen_in(turn.canister()) == turn.leftovers()
  prove every card in turn.leftovers() {
    turn.opening.cards.has(card) and card != turn.kept and game.is_inside(card, turn.canister())
  }
}

proof fn is_fresh_or_as_it_was(
  kind: Kind,
  game: Game,
  later: Game,
  notes: Notebook,
  next: Notebook,
  canister: Canister,
) {
  require notes_follow(notes, next, game, later), next == Notebook(:you, later)
  claim is_fresh(canister, next, later)
    or (next.last_seen_in(canister) == notes.last_seen_in(canister)
      and not you_took(canister, kind, game, later))
  claim if you_took(canister, kind, game, later) { not is_unopened(canister, notes) }

  if next.open?.arrival.canister != canister
      and later.turns.size > game.turns.size
      and later.turns.last() is some(turn)
      and turn.clerk() == :you
      and turn.canister() == canister {
    sent_is_fresh(game, later, next, turn)
  }
}

spec fn is_found(canister: Canister, notes: Notebook, next: Notebook) -> Bool {
  is_unopened(canister, notes) and not is_unopened(canister, next)
}

// The cards of a kind in a canister that you've just opened for the first time.
spec fn found_in(
  canister: Canister,
  kind: Kind,
  notes: Notebook,
  next: Notebook,
  later: Game,
  cards: [Card],
) -> Int {
  if is_found(canister, notes, next) { really_in(canister, kind, later, cards) } else { 0 }
}

proof fn found_is_newly_seen(
  game: Game,
  later: Game,
  notes: Notebook,
  next: Notebook,
  canister: Canister,
  card: Card,
) {
  require follows(game, later), notes == Notebook(:you, game), next == Notebook(:you, later)
  claim if is_found(canister, notes, next) and later.is_inside(card, canister) {
    next.has_seen(card) and not notes.has_seen(card)
  }

  if is_found(canister, notes, next) and later.is_inside(card, canister) {
    notes_are_true(game, notes, canister, card)
  }
}

// What's found in a canister comes out of the cards that you'd never seen.
proof fn unseen_shrinks(kind: Kind, later: Game, notes: Notebook, next: Notebook, cards: [Card]) {
  require every card: Card {
    if notes.has_seen(card) { next.has_seen(card) }
  }

  require every card: Card {
    every canister: Canister {
      if is_found(canister, notes, next) and later.is_inside(card, canister) {
        next.has_seen(card) and not notes.has_seen(card)
      }
    }
  }

  claim unseen_among(kind, next, cards)
      + Canister.all.sum(canister => found_in(canister, kind, notes, next, later, cards))
    <= unseen_among(kind, notes, cards)

  if cards.size > 0 {
    unseen_shrinks(kind, later, notes, next, cards[..cards.size - 1])
  }
}

// What's found in a canister is paid for by the room that it took among the unopened.
spec fn is_no_fuller(
  canister: Canister,
  kind: Kind,
  game: Game,
  later: Game,
  notes: Notebook,
  next: Notebook,
  sizes: [Size],
  next_sizes: [Size],
) -> Bool {
  found = found_in(canister, kind, notes, next, later, whole_deck)
  most_in(canister, kind, next, next_sizes) + Int(you_took(canister, kind, game, later))
      <= most_in(canister, kind, notes, sizes) + found
    and unopened_in(canister, next, next_sizes) + found <= unopened_in(canister, notes, sizes)
}

proof fn canister_falls(
  canister: Canister,
  kind: Kind,
  game: Game,
  later: Game,
  notes: Notebook,
  next: Notebook,
  sizes: [Size],
  next_sizes: [Size],
) {
  require follows(game, later), notes == Notebook(:you, game), next == Notebook(:you, later)
  require are_sizes(sizes, game), are_sizes(next_sizes, later)
  claim is_no_fuller(canister, kind, game, later, notes, next, sizes, next_sizes)

  notebook_follows(game, later, notes, next)
  is_fresh_or_as_it_was(kind, game, later, notes, next, canister)
  inside_shrinks(kind, game, later, canister)
  canister_is_covered(kind, game, notes, sizes, canister)
  if is_fresh(canister, next, later) and next.last_seen_in(canister) is some(seen) {
    spec listed = later.cards_at(:inside(canister))
    listed_are_inside(kind, later, canister, listed)
    part_is_no_more(kind, seen, listed)
  }
}

proof fn canisters_fall(
  kind: Kind,
  game: Game,
  later: Game,
  notes: Notebook,
  next: Notebook,
  sizes: [Size],
  next_sizes: [Size],
) {
  require follows(game, later), notes == Notebook(:you, game), next == Notebook(:you, later)
  require are_sizes(sizes, game), are_sizes(next_sizes, later)
  claim most_inside(kind, next, next_sizes)
      + Canister.all.count(canister => you_took(canister, kind, game, later))
    <= most_inside(kind, notes, sizes)

  notebook_follows(game, later, notes, next)
  prove every card: Card {
    if notes.has_seen(card) { next.has_seen(card) }
  } by {
    seen_stays_seen(game, later, notes, next, card)
  }

  prove every card: Card {
    every canister: Canister {
      if is_found(canister, notes, next) and later.is_inside(card, canister) {
        next.has_seen(card) and not notes.has_seen(card)
      }
    }
  } by {
    found_is_newly_seen(game, later, notes, next, canister, card)
  }

  unseen_shrinks(kind, later, notes, next, whole_deck)
  prove every canister: Canister {
    is_no_fuller(canister, kind, game, later, notes, next, sizes, next_sizes)
  } by {
    canister_falls(canister, kind, game, later, notes, next, sizes, next_sizes)
  }
}

proof fn seal_stays_gone(kind: Kind, game: Game, later: Game) {
  require follows(game, later)
  claim if has_seal_gone(kind, game) { has_seal_gone(kind, later) }

  seal_stays_won(kind, game.turns, later.turns)
}

proof fn you_keep_one(kind: Kind, game: Game, later: Game) {
  require follows(game, later)
  claim kept_by(:you, kind, later.turns)
    == kept_by(:you, kind, game.turns)
      + Canister.all.count(canister => you_took(canister, kind, game, later))
}

proof fn figure_falls(kind: Kind, game: Game, later: Game) {
  require follows(game, later)
  claim kept_by(:you, kind, later.turns) >= kept_by(:you, kind, game.turns)
  claim kept_by(:you, kind, later.turns) + still_to_be_had(kind, later)
    <= kept_by(:you, kind, game.turns) + still_to_be_had(kind, game)

  seal_stays_gone(kind, game, later)
  you_keep_one(kind, game, later)
  canisters_fall(
    kind,
    game,
    later,
    Notebook(:you, game),
    Notebook(:you, later),
    sizes_in(game),
    sizes_in(later),
  )
}
