import random
import ./network { Lane }
import ./parcels { kind_of }
import ./standings { score_of, standings }
import ./game { step }

fn played_by_rivals(seed: Int) -> Game {
  var game = Game(seed)
  while not game.is_over() { advance(edit game) }

  game
}

fn sample_games() -> List<Game> { List.filled_by(30, seed => played_by_rivals(seed)) }

// `step` keeps a canister's first card, which is of its commonest kind.
fn played_for_letters(seed: Int, lanes: [Lane]) -> Game {
  var game = Game(seed)
  while not game.is_over() {
    lane = lanes.get(game.cards_at(:held_by(:you)).size) else :middle
    if is_your_turn(game) { _ = step(edit game, lane) } else { advance(edit game) }
  }

  game
}

test "the rivals always have a legal move, wherever you send things" (
  seed: u32,
  lanes: List<Lane>,
) {
  expect played_for_letters(seed, lanes).turns.size == 50
}

test "a clerk has no move out of turn" { expect move_of(:pip, Game(1)) is none }

test "what you keep makes no difference to a rival until they open that canister" (seed: u32) {
  var first = Game(seed), second = Game(seed)
  cards = first.cards_at(:inside(:a))
  first.play(Move { keep: kind_of(cards[0]), lane: :long })
  second.play(Move { keep: kind_of(cards[9]), lane: :long })
  while first.waiting()?.canister != :a and not is_your_turn(first) {
    advance(edit first)
    advance(edit second)
  }

  expect first.turns.size >= 5 and first.turns[1..] == second.turns[1..]
}

test "Pip mostly uses the short tube, and Mabel the long one" {
  tubes = sample_games().flat_map(game => game.turns.filter_map(turn => turn.tube))
  for (clerk, lane) in [(Clerk.pip, Lane.short), (Clerk.mabel, Lane.long)] {
    sent = tubes.filter(tube => tube.from == clerk and tube.lane != :return_loop)
    expect sent.count(tube => tube.lane == lane) * 2 > sent.size
  }
}

test "on average, every seat gets within one turn of its fair ten" {
  games = sample_games()
  for clerk in Clerk.all {
    turns = games.sum(game => game.cards_at(:held_by(clerk)).size)
    expect 9 * games.size <= turns <= 11 * games.size
  }
}

test "always keeping the commonest kind doesn't win most games" {
  games = List.filled_by(60, seed => played_for_letters(seed, [
    :long, :long, :long, :long, :return_loop, :return_loop,
  ]))
  expect games.count(game => standings(game)[0].clerk == :you) * 2 < games.size
}

fn played_at_random(seed: Int) -> Game {
  var game = Game(seed), rng = random.new(seed)
  while not game.is_over() {
    if move_of(:you, game) is some(move) and game.opening() is some(opening) {
      game.play(Move { ..move, keep: kind_of(opening.cards[rng.below(opening.cards.size)]) })
    } else {
      advance(edit game)
    }
  }

  game
}

test "every rival outscores a clerk who keeps cards at random" {
  games = List.filled_by(30, seed => played_at_random(seed))
  totals = Clerk.all.map(clerk => games.sum(game => score_of(clerk, game).total()))
  expect totals[1..].all(total => total > totals[0])
}
