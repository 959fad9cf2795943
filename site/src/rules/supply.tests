import ./network { Lane }
import ./office { run_to_your_turn }
import ../testing/players { greedy_move, legal_move }

fn figures(game: Game) -> List<Int> { Kind.all.map(kind => still_to_be_had(kind, game)) }

fn true_counts(game: Game) -> List<Int> {
  inside = Canister.all.flat_map(canister => game.cards_at(:inside(canister)))
  Kind.all.map(kind => count_of(kind, inside))
}

// An office that's been played greedily up to that turn of yours.
fn at_turn(office: Int, turn: Int) -> Game {
  var game = Game(office)
  for _ in 1..turn {
    game.play(greedy_move(game))
    run_to_your_turn(edit game)
  }

  game
}

test "the figures are the true counts when you know what each canister holds" {
  (office, turn, expected) = each(
    (7, 1, [10, 10, 8, 8, 7, 7]),
    (225, 6, [8, 9, 7, 8, 0, 3]),
    (96, 5, [7, 10, 6, 8, 3, 6]),
    (107, 10, [1, 0, 1, 2, 0, 0]),
    (111, 11, [1, 3, 0, 0, 0, 0]),
  )
  game = at_turn(office, turn)
  expect figures(game) == expected and true_counts(game) == expected
}

test "what the rivals took from canisters that you haven't opened still counts" {
  // You've kept a clock, and have seen A and E. The rivals have two letters, a tea tin and three
  // clocks, but no seal.
  game = at_turn(225, 2)
  expect true_counts(game) == [8, 9, 8, 8, 3, 7]
  expect figures(game) == [10, 10, 8, 8, 6, 7]
}

test "a rival's seal rules out three of its kind" {
  // You have two of the seven clocks, and the rivals have the rest.
  game = at_turn(225, 3)
  expect true_counts(game) == [8, 9, 8, 8, 0, 6]
  expect figures(game) == [10, 10, 8, 8, 2, 7]
}

test "a canister counts for no more of a kind than it has parcels" {
  // A has a tea tin. B has 2 left of 3 tea tins, 2 books and a plant, and E has 1 left of a letter
  // and 2 plants. D is empty. C is unopened, and has 3 left of what you've never seen: 3 letters, 5
  // tea tins, a book, 3 clocks and 4 gems. You won the clocks' seal, and have the other 4.
  expect figures(at_turn(111, 8)) == [1 + 3, 1 + 2 + 3, 2 + 1, 1 + 1, 3, 3]
}

// Each state of a game in which every clerk, rival or not, may make any legal move.
fn states(seed: Int, choices: [(u8, Lane)]) -> List<Game> {
  var game = Game(seed), all = [game].list()
  while not game.is_over() {
    if game.waiting() is not none {
      (position, wanted) = choices.get(game.turns.size % max(choices.size, 1)) else (0, :short)
      game.play(legal_move(game, position, wanted))
    } else {
      game.tick()
    }

    all.push(game)
  }

  all
}

test "however anyone plays, no figure rises, and no box that's crossed out is opened or filled" (
  seed: u32,
  choices: List<(u8, Lane)>,
) {
  set_time_limit(120s)
  var before = Kind.all.map(kind => (kind.copies, kind.copies))
  for game in states(seed, choices) {
    (shown, left) = (figures(game), true_counts(game))
    for at, kind in Kind.all {
      uncrossed = count_of(kind, game.cards_at(:held_by(:you))) + shown[at]
      expect left[at] <= shown[at] <= before[at].0 and uncrossed <= before[at].1
      before[at] = (shown[at], uncrossed)
    }

    notes = Notebook(:you, game)
    knows_all = Canister.all.all(canister => {
      inside = game.cards_at(:inside(canister))
      inside.is_empty() or notes.last_seen_in(canister) == inside
    })

    if knows_all { expect shown == left }
  }
}
