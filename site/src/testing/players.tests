// The players that the tests use in place of a person. Many expected figures come from their games,
// so a change to how one of them chooses means working those out again.
import ../rules/game { Game }
import ../rules/network { Lane }
import ../rules/office { advance, is_your_turn }
import ../rules/parcels { kind_of }
import ../rules/standings { gain_for }
import ../rules/turns { Loops, Move, loops_left, usual_loops }
import ../rules/week { Day, Week, WeekNumber }

// A move that suits whichever canister is open. It keeps the card at `position`, counting round and
// round, and sends any others down `wanted`, or down `fallback` if that's a loop that's used up.
pub fn legal_move(game: Game, position: Int, wanted: Lane, fallback: Lane = :long) -> Move {
  opening = game.opening() else panic("nothing is open")
  (cards, clerk) = (opening.cards, opening.arrival.clerk)
  keep = kind_of(cards[position % cards.size])
  if cards.size == 1 { return Move { keep, lane: none } }
  can_use = wanted != :return_loop or loops_left(clerk, game.loops[Int(clerk)], game.turns) > 0
  Move { keep, lane: if can_use { wanted } else { fallback } }
}

// Runs the clock to the next opening, and keeps its first card, for whichever clerk that is.
// Returns false if the game is over.
pub fn step(edit game: Game, wanted: Lane) -> Bool {
  while game.waiting() is none and not game.is_over() { game.tick() }

  if game.is_over() { return false }
  game.play(legal_move(game, 0, wanted))
  true
}

// Plays a whole game by `step`, using the given lanes and then the short ones.
pub fn played(seed: Int, lanes: [Lane], loops: Loops = usual_loops) -> Game {
  var game = Game(seed, loops: loops)
  while step(edit game, lanes.get(game.turns.size) else :short) {}

  game
}

// Plays to the end, with the real rivals, and with `your_move` choosing for you.
pub fn played_against_rivals(take game: Game, your_move: fn(Game) -> Move) -> Game {
  while not game.is_over() {
    if is_your_turn(game) { game.play(your_move(game)) } else { advance(edit game) }
  }

  game
}

// One of your moves, in a form that can be drawn at random.
pub data Choice { position: u8, lane: Lane }

// Makes your choices in order. Once they run out, you keep the first card and use the short tube.
pub fn chosen_move(game: Game, choices: [Choice]) -> Move {
  made = game.turns.count(turn => turn.clerk() == :you)
  choice = choices.get(made) else Choice { position: 0, lane: :short }
  legal_move(game, choice.position, choice.lane)
}

// The parcel that adds the most points, or the leftmost of several. The rest go round your loop
// while you have one left, and otherwise down tube 1.
pub fn greedy_move(game: Game) -> Move {
  cards = (game.opening() else panic("nothing is open")).cards
  gains = cards.map(card => gain_for(:you, card, game))
  best = gains.find_where(gain => gain == gains.max()) else panic("the canister is empty")
  legal_move(game, best, :return_loop, fallback: :short)
}

pub fn played_greedily(take game: Game) -> Game { played_against_rivals(game, greedy_move) }

// A week on the given day, with the days before it played greedily.
pub fn greedy_week(number: WeekNumber, day: Day) -> Week {
  var week = Week(number)
  while week.day() != day {
    week = week.after(played_greedily(week.deal())) else panic("the day didn't end")
  }

  week
}
