// Why a figure is never less than the number that are really left, as `still_to_be_had` claims.
//
// A figure is the smaller of two bounds, so each of them has to cover what's left.
// - `canisters_are_covered` shows that for the bound from the canisters, in steps 1 to 3.
// - `seal_is_covered` shows it for the bound from the seal, in step 4.
//
// Each lemma comes after those that it uses. never_rises.stet also uses those of steps 1 to 3.
part of supply

// Step 1. What's left can be counted canister by canister, from the cards that each one lists.

// Some of a list's cards, with no repeats, are no more than the list has, in all or of one kind.
// The next two lemmas show that a canister's cards have no repeats.
proof fn part_is_no_more(kind: Kind, cards: [Card], whole: [Card]) {
  require cards.all_distinct(card => card), every card in cards { whole.has(card) }
  claim cards.size <= whole.size and count_of(kind, cards) <= count_of(kind, whole)

  pigeonhole(cards, card => card, whole)
  pigeonhole(
    cards.filter(card => kind_of(card) == kind),
    card => card,
    whole.filter(card => kind_of(card) == kind),
  )
}

proof fn ascending_is_distinct(cards: [Card]) {
  require every at in 1..cards.size { cards[at - 1] < cards[at] }
  claim cards.all_distinct(card => card)
}

proof fn distinct_inside(game: Game, canister: Canister, cards: [Card]) {
  require cards.all_distinct(card => card)
  claim cards.filter(card => game.is_inside(card, canister)).all_distinct(card => card)
}

// How many of `cards` are of this kind and in this canister. It's usually given the whole deck, and
// takes a list so that a proof can go card by card.
spec fn really_in(canister: Canister, kind: Kind, game: Game, cards: [Card]) -> Int {
  cards.count(card => kind_of(card) == kind and game.is_inside(card, canister))
}

proof fn left_is_inside(kind: Kind, game: Game, cards: [Card]) {
  claim cards.count(card => game.is_left(card, kind))
    == Canister.all.sum(canister => really_in(canister, kind, game, cards))
}

proof fn listed_are_inside(kind: Kind, game: Game, canister: Canister, listed: [Card]) {
  require listed == game.cards_at(:inside(canister))
  claim count_of(kind, listed) == really_in(canister, kind, game, whole_deck)

  spec inside = whole_deck.filter(card => game.is_inside(card, canister))
  deck_is_in_order()
  ascending_is_distinct(whole_deck)
  ascending_is_distinct(listed)
  distinct_inside(game, canister, whole_deck)
  filter_is(whole_deck, card => game.is_inside(card, canister))
  prove every card: Card { whole_deck[card] == card and whole_deck.has(card) }
  part_is_no_more(kind, listed, inside)
  part_is_no_more(kind, inside, listed)
  prove count_of(kind, inside) == really_in(canister, kind, game, whole_deck)
}

// Step 2. No canister has more of a kind than you last saw in it, or more than it has parcels.

// What's in a canister was there when you last saw it. If you never have, you've seen none of it.
proof fn notes_are_true(game: Game, notes: Notebook, canister: Canister, card: Card) {
  require notes == Notebook(:you, game) and game.is_inside(card, canister)
  claim if notes.last_seen_in(canister) is some(seen) { seen.has(card) }
  claim if notes.last_seen_in(canister) is none { not notes.has_seen(card) }

  prove every turn in notes.turns {
    turn.opening.cards.has(card) == (turn.canister() == canister)
  }

  prove every turn in notes.turns {
    if turn.canister() == canister { turn.leftovers().has(card) }
  }
}

spec fn are_sizes(sizes: [Size], game: Game) -> Bool {
  sizes.size == 5 and every canister: Canister {
    sizes[Int(canister)] == game.cards_at(:inside(canister)).size
  }
}

proof fn canister_is_covered(
  kind: Kind,
  game: Game,
  notes: Notebook,
  sizes: [Size],
  canister: Canister,
) {
  require notes == Notebook(:you, game) and are_sizes(sizes, game)
  claim really_in(canister, kind, game, whole_deck)
    <= most_in(canister, kind, notes, sizes) + unopened_in(canister, notes, sizes)

  spec listed = game.cards_at(:inside(canister))
  listed_are_inside(kind, game, canister, listed)
  ascending_is_distinct(listed)
  if notes.last_seen_in(canister) is some(seen) {
    prove every card in listed { seen.has(card) } by { notes_are_true(game, notes, canister, card) }
    part_is_no_more(kind, listed, seen)
  }
}

// Step 3. Step 2 only limits the unopened canisters by their sizes. They also have no more between
// them than you've never seen, and the two limits together give `most_inside`.

spec fn unseen_among(kind: Kind, notes: Notebook, cards: [Card]) -> Int {
  cards.count(card => kind_of(card) == kind and not notes.has_seen(card))
}

spec fn is_unopened(canister: Canister, notes: Notebook) -> Bool {
  notes.last_seen_in(canister) is none
}

// The canisters that you haven't opened share the cards that you've never seen.
proof fn unopened_are_unseen(kind: Kind, game: Game, notes: Notebook, cards: [Card]) {
  require notes == Notebook(:you, game)
  claim Canister.all.sum(canister => if is_unopened(canister, notes) {
    really_in(canister, kind, game, cards)
  } else {
    0
  }) <= unseen_among(kind, notes, cards)

  if cards.last() is some(card) {
    unopened_are_unseen(kind, game, notes, cards[..cards.size - 1])
    prove every canister: Canister {
      if game.is_inside(card, canister) and is_unopened(canister, notes) {
        not notes.has_seen(card)
      }
    } by {
      if game.is_inside(card, canister) { notes_are_true(game, notes, canister, card) }
    }
  }
}

proof fn canisters_are_covered(kind: Kind, game: Game, notes: Notebook, sizes: [Size]) {
  require notes == Notebook(:you, game) and are_sizes(sizes, game)
  claim game.left(kind) <= most_inside(kind, notes, sizes)

  left_is_inside(kind, game, whole_deck)
  unopened_are_unseen(kind, game, notes, whole_deck)
  prove every canister: Canister {
    really_in(canister, kind, game, whole_deck)
      <= most_in(canister, kind, notes, sizes) + unopened_in(canister, notes, sizes)
  } by {
    canister_is_covered(kind, game, notes, sizes, canister)
  }
}

// Step 4. Game claims that each parcel is either kept or left. A rival who won the seal has kept
// three, and none of those is yours.

proof fn two_clerks_kept(kind: Kind, rival: Clerk, turns: [Turn]) {
  require rival != :you
  claim kept_by(:you, kind, turns) + kept_by(rival, kind, turns)
    <= turns.count(turn => kind_of(turn.kept) == kind)
}

proof fn seal_is_covered(kind: Kind, game: Game) {
  claim game.left(kind)
    <= kind.copies - kept_by(:you, kind, game.turns) - if has_seal_gone(kind, game) { 3 } else { 0 }

  if sealing_turn(kind, game.turns) is some(won) and won.clerk() != :you {
    prove kept_by(won.clerk(), kind, game.turns) >= 3
    two_clerks_kept(kind, won.clerk(), game.turns)
  }
}
