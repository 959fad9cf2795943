part of supply

proof fn part_is_no_more(kind: Kind, cards: [Card], whole: [Card]) {
  require cards.all_distinct(card => card), every card in cards { whole.has(card) }
  claim cards.size <= whole.size and count_of(kind, cards) <= count_of(kind, whole)

  pigeonhole(cards, card => card, whole)
  distinct_filter(kind, cards)
  filter_is(cards, card => kind_of(card) == kind)
  filter_is(whole, card => kind_of(card) == kind)
  pigeonhole(
    cards.filter(card => kind_of(card) == kind),
    card => card,
    whole.filter(card => kind_of(card) == kind),
  )
}

proof fn distinct_filter(kind: Kind, cards: [Card]) {
  require cards.all_distinct(card => card)
  claim cards.filter(card => kind_of(card) == kind).all_distinct(card => card)
}

proof fn ascending_is_distinct(cards: [Card]) {
  require every at in 1..cards.size { cards[at - 1] < cards[at] }
  claim cards.all_distinct(card => card)
}

proof fn distinct_inside(game: Game, canister: Canister, cards: [Card]) {
  require cards.all_distinct(card => card)
  claim cards.filter(card => game.is_inside(card, canister)).all_distinct(card => card)
}

// What's in a canister was there when you last saw it. If you never have, you've seen none of it.
proof fn notes_are_true(game: Game, notes: Notebook, canister: Canister, card: Card) {
  require notes == Notebook(:you, game) and game.is_inside(card, canister)
  claim if notes.last_seen_in(canister) is some(seen) { seen.has(card) }
  claim if notes.last_seen_in(canister) is none { not notes.has_seen(card) }

  prove every turn in notes.turns { game.turns.has(turn) }
  prove every turn in notes.turns { turn.kept != card }
  prove every turn in notes.turns {
    turn.opening.cards.has(card) == (turn.canister() == canister)
  }

  prove if notes.open is some(opening) {
    opening.cards.has(card) == (opening.arrival.canister == canister)
  }

  prove every turn in notes.turns {
    if turn.canister() == canister { turn.leftovers().has(card) }
  }
}

spec fn really_in(canister: Canister, kind: Kind, game: Game, cards: [Card]) -> Int {
  cards.count(card => kind_of(card) == kind and game.is_inside(card, canister))
}

proof fn left_is_inside(kind: Kind, game: Game, cards: [Card]) {
  claim cards.count(card => game.is_left(card, kind))
    == Canister.all.sum(canister => really_in(canister, kind, game, cards))
}

proof fn listed_are_inside(kind: Kind, game: Game, canister: Canister, listed: [Card]) {
  require listed == game.cards_at(:inside(canister))
  claim count_of(kind, listed) == really_in(canister, kind, game, whole_deck)

  spec inside = whole_deck.filter(card => game.is_inside(card, canister))
  deck_is_in_order()
  ascending_is_distinct(whole_deck)
  ascending_is_distinct(listed)
  distinct_inside(game, canister, whole_deck)
  filter_is(whole_deck, card => game.is_inside(card, canister))
  prove every card: Card { whole_deck[card] == card and whole_deck.has(card) }
  part_is_no_more(kind, listed, inside)
  part_is_no_more(kind, inside, listed)
  prove count_of(kind, inside) == really_in(canister, kind, game, whole_deck)
}

spec fn are_sizes(sizes: [Size], game: Game) -> Bool {
  sizes.size == 5 and every canister: Canister {
    sizes[Int(canister)] == game.cards_at(:inside(canister)).size
  }
}

proof fn canister_is_covered(
  kind: Kind,
  game: Game,
  notes: Notebook,
  sizes: [Size],
  canister: Canister,
) {
  require notes == Notebook(:you, game) and are_sizes(sizes, game)
  claim really_in(canister, kind, game, whole_deck)
    <= most_in(canister, kind, notes, sizes) + unopened_in(canister, notes, sizes)

  spec listed = game.cards_at(:inside(canister))
  listed_are_inside(kind, game, canister, listed)
  ascending_is_distinct(listed)
  if notes.last_seen_in(canister) is some(seen) {
    prove every card in listed { seen.has(card) } by { notes_are_true(game, notes, canister, card) }
    part_is_no_more(kind, listed, seen)
  }
}

spec fn unseen_among(kind: Kind, notes: Notebook, cards: [Card]) -> Int {
  cards.count(card => kind_of(card) == kind and not notes.has_seen(card))
}

spec fn is_unopened(canister: Canister, notes: Notebook) -> Bool {
  notes.last_seen_in(canister) is none
}

proof fn unopened_are_unseen(kind: Kind, game: Game, notes: Notebook, cards: [Card]) {
  require notes == Notebook(:you, game)
  claim Canister.all.sum(canister => if is_unopened(canister, notes) {
    really_in(canister, kind, game, cards)
  } else {
    0
  }) <= unseen_among(kind, notes, cards)

  if cards.last() is some(card) {
    unopened_are_unseen(kind, game, notes, cards[..cards.size - 1])
    prove every canister: Canister {
      if game.is_inside(card, canister) and is_unopened(canister, notes) {
        not notes.has_seen(card)
      }
    } by {
      if game.is_inside(card, canister) { notes_are_true(game, notes, canister, card) }
    }
  }
}

proof fn canisters_are_covered(kind: Kind, game: Game, notes: Notebook, sizes: [Size]) {
  require notes == Notebook(:you, game) and are_sizes(sizes, game)
  claim game.left(kind) <= most_inside(kind, notes, sizes)

  left_is_inside(kind, game, whole_deck)
  unopened_are_unseen(kind, game, notes, whole_deck)
  prove every canister: Canister {
    really_in(canister, kind, game, whole_deck)
      <= most_in(canister, kind, notes, sizes) + unopened_in(canister, notes, sizes)
  } by {
    canister_is_covered(kind, game, notes, sizes, canister)
  }
}

proof fn two_clerks_kept(kind: Kind, rival: Clerk, turns: [Turn]) {
  require rival != :you
  claim kept_by(:you, kind, turns) + kept_by(rival, kind, turns)
    <= turns.count(turn => kind_of(turn.kept) == kind)
}

proof fn seal_is_covered(kind: Kind, game: Game) {
  claim game.left(kind)
    <= kind.copies - kept_by(:you, kind, game.turns) - if has_seal_gone(kind, game) { 3 } else { 0 }

  two_clerks_kept(kind, :pip, game.turns)
  if sealing_turn(kind, game.turns) is some(won) and won.clerk() != :you {
    prove kept_by(won.clerk(), kind, game.turns) >= 3
    two_clerks_kept(kind, won.clerk(), game.turns)
  }
}
