import random
import ./network { Lane, Network }
import ./notebook { Clue, leanings }
import ./parcels { Card, kind_of }
import ./standings { score_of, standings }
import ./turns { Loops, usual_loops }
import ../testing/players { legal_move, played_against_rivals }

fn played_by_rivals(seed: Int, loops: Loops = usual_loops) -> Game {
  var game = Game(seed, loops: loops)
  while not game.is_over() { advance(edit game) }

  game
}

fn sample_games() -> List<Game> { List.filled_by(30, seed => played_by_rivals(seed)) }

// You keep a canister's first card, which is of its commonest kind.
fn played_for_letters(seed: Int, lanes: [Lane]) -> Game {
  played_against_rivals(Game(seed), game => {
    legal_move(game, 0, lanes.get(game.cards_at(:held_by(:you)).size) else :middle)
  })
}

test "the rivals always have a legal move, wherever you send things" (
  seed: u32,
  lanes: List<Lane>,
) {
  expect played_for_letters(seed, lanes).turns.size == 50
}

test "a rival uses a third loop if they have one, and no second if they haven't" {
  loops: Loops = [2, 1, 3, 1, 3]
  games = List.filled_by(30, seed => played_by_rivals(seed, loops: loops))
  most_used = Clerk.all.filter_map(clerk => {
    games
      .map(game => game.turns.count(turn => turn.clerk() == clerk and turn.tube?.to == clerk))
      .max()
  })

  expect most_used == [2, 1, 3, 1, 3]
}

test "a clerk has no move out of turn" { expect move_of(:pip, Game(1)) is none }

test "what you keep makes no difference to a rival until they open that canister" (seed: u32) {
  var first = Game(seed), second = Game(seed)
  cards = first.cards_at(:inside(:a))
  first.play(Move { keep: kind_of(cards[0]), lane: :long })
  second.play(Move { keep: kind_of(cards[9]), lane: :long })
  while first.waiting()?.canister != :a and not is_your_turn(first) {
    advance(edit first)
    advance(edit second)
  }

  expect first.turns.size >= 5 and first.turns[1..] == second.turns[1..]
}

test "Pip mostly uses the short tube, and Mabel the long one" {
  tubes = sample_games().flat_map(game => game.turns.filter_map(turn => turn.tube))
  for (clerk, lane) in [(Clerk.pip, Lane.short), (Clerk.mabel, Lane.long)] {
    sent = tubes.filter(tube => tube.from == clerk and tube.lane != :return_loop)
    expect sent.count(tube => tube.lane == lane) * 2 > sent.size
  }
}

// A canister that a clerk sent to someone else, and what they had to go on.
data Sending { network: Network, clues: List<Clue>, from: Clerk, to: Clerk, cards: List<Card> }

fn sample_sendings() -> List<Sending> {
  var sendings = List<Sending>()
  for seed in 0..40 {
    var game = Game(seed)
    while not game.is_over() {
      from = game.waiting()?.clerk else {
        game.tick()
        continue
      }

      clues = Notebook(from, game).clues()
      advance(edit game)
      turn = game.turns[game.turns.size - 1]
      if turn.tube is some(tube) and tube.to != from {
        sendings.push(Sending {
          network: game.network,
          clues,
          from,
          to: tube.to,
          cards: turn.leftovers(),
        })
      }
    }
  }

  sendings
}

// For each clerk, the percentage of their canisters that went to someone who `fits`. It only counts
// the turns on which some of their three tubes led to such a clerk, and some didn't.
fn habit_shares(fits: fn(Sending, Clerk) -> Bool) -> List<Int> {
  choices = sample_sendings().filter(sent => {
    tubes = sent.network.tubes_from(sent.from)
    tubes.count(tube => tube.to != sent.from and fits(sent, tube.to)) is 1 | 2
  })

  Clerk.all.map(clerk => {
    theirs = choices.filter(sent => sent.from == clerk)
    100 * theirs.count(sent => fits(sent, sent.to)) / theirs.size
  })
}

// Choosing blindly would give about 67%. A single parcel can't come back.
test "Wren nearly always sends to a clerk with a tube back to her, and more often than anyone" {
  shares = habit_shares((sent, to) => {
    sent.cards.size > 1 and sent.network.tubes_from(to).any(tube => tube.to == sent.from)
  })

  expect shares[Int(Clerk.wren)] >= 90
  expect shares.count(share => share >= shares[Int(Clerk.wren)]) == 1
}

// Choosing blindly would give about 50%.
test "Otto mostly sends to a clerk whose favorite kind isn't there, and more often than anyone" {
  shares = habit_shares((sent, to) => {
    favorite = leanings(sent.clues, to).first() else return false
    not sent.cards.any(card => kind_of(card) == favorite.kind)
  })

  expect shares[Int(Clerk.otto)] >= 70
  expect shares.count(share => share >= shares[Int(Clerk.otto)]) == 1
}

test "on average, every seat gets within one turn of its fair ten" {
  games = sample_games()
  for clerk in Clerk.all {
    turns = games.sum(game => game.cards_at(:held_by(clerk)).size)
    expect 9 * games.size <= turns <= 11 * games.size
  }
}

test "always keeping the commonest kind doesn't win most games" {
  games = List.filled_by(60, seed => played_for_letters(seed, [
    :long, :long, :long, :long, :return_loop, :return_loop,
  ]))
  expect games.count(game => standings(game)[0].clerk == :you) * 2 < games.size
}

// You keep any card, and send the rest where a rival in your seat would.
fn played_at_random(seed: Int) -> Game {
  var rng = random.new(seed)
  played_against_rivals(Game(seed), game => {
    cards = (game.opening() else panic("nothing is open")).cards
    move = move_of(:you, game) else panic("it isn't your turn")
    Move { ..move, keep: kind_of(cards[rng.below(cards.size)]) }
  })
}

test "every rival outscores a clerk who keeps cards at random" {
  games = List.filled_by(30, seed => played_at_random(seed))
  totals = Clerk.all.map(clerk => games.sum(game => score_of(clerk, game).total()))
  expect totals[1..].all(total => total > totals[0])
}
