import ./network { Lane }
import ./turns { Arrival }
import ../testing/players { played, step }
import ../testing/shorthand { cards_of }

test "a missing card is shared among the signatures, unless the others can't account for it" {
  clues = [
    Clue { canister: :a, tick: 4, missing: cards_of([:gem]), signers: [:pip] },
    Clue {
      canister: :b,
      tick: 9,
      missing: cards_of([:tea, :tea, :tea, :book]),
      signers: [:pip, :otto, :pip, :wren],
    },
  ]

  expect leanings(clues, :pip) == [
    Hunch { kind: :tea, certain: 1, expected: 1.5 },
    Hunch { kind: :gem, certain: 1, expected: 1.0 },
    Hunch { kind: :book, certain: 0, expected: 0.5 },
  ]
  expect leanings(clues, :otto) == [Hunch { kind: :tea, certain: 0, expected: 0.75 }]
  expect leanings(clues, :mabel).is_empty()
}

test "a canister that comes back by the loop gives no clue" {
  var game = Game(1)
  for _ in 0..10 { _ = step(edit game, :return_loop) }

  notes = Notebook(:you, game)
  expect notes.turns.size == 2 and notes.clues().is_empty()
  expect notes.known_turns(:pip) == 0
}

test "a clue names just the clerks who took its cards" (
  seed: u32,
  lanes: List<Lane>,
  owner: Clerk,
) {
  game = played(seed, lanes)
  for clue in Notebook(owner, game).clues() {
    takings = game.turns.filter(turn => clue.missing.has(turn.kept))
    expect takings.map(turn => turn.clerk()) == clue.signers
  }
}

test "what a clerk is certain of is true" (seed: u32, lanes: List<Lane>, owner: Clerk) {
  game = played(seed, lanes)
  clues = Notebook(owner, game).clues()
  for clerk in Clerk.all {
    for kind in Kind.all {
      expect hunch(clues, clerk, kind).certain <= count_of(kind, game.cards_at(:held_by(clerk)))
    }
  }
}

// Collections only grow, so a notebook that was certain too soon would look right at the end.
test "at every turn, the opener's notebook is true, and has each card that they could miss" (
  seed: u32,
  lanes: List<Lane>,
) {
  var game = Game(seed)
  while not game.is_over() {
    here = game.waiting() else {
      game.tick()
      continue
    }

    notes = Notebook(here.clerk, game)
    clues = notes.clues()
    expect clues.flat_map(clue => clue.missing).sorted() == taken_while_away(here, game.turns)
    for clerk in Clerk.all {
      held = game.cards_at(:held_by(clerk))
      expect Kind.all.all(kind => hunch(clues, clerk, kind).certain <= count_of(kind, held))
      on_their_way = Canister.all.count(canister => game.next_stop(canister)?.clerk == clerk)
      expect notes.known_turns(clerk) <= held.size + on_their_way
    }

    _ = step(edit game, lanes.get(game.turns.size) else :short)
  }
}

// The cards that others took from a canister between two of its visits to the clerk who is `here`.
fn taken_while_away(here: Arrival, turns: [Turn]) -> List<Card> {
  arrivals = turns.map(turn => turn.opening.arrival) + [here]
  var taken = List<Card>()
  for at, turn in turns {
    visits = arrivals.map(it => it.canister == turn.canister() and it.clerk == here.clerk)
    if not visits[at] and visits[..at].has(true) and visits[at..].has(true) {
      taken.push(turn.kept)
    }
  }

  taken.sorted()
}
