import random
import ./network { Lane }
import ./notebook { Notebook }
import ./parcels { kind_of }

// A way to choose a move that suits any canister.
data Choice { position: u8, lane: Lane }

// Once the choices run out, you keep the first card and use the short tube.
fn chosen_move(draft: Game, choices: [Choice]) -> Move {
  cards = (draft.opening() else panic("nothing is open")).cards
  made = draft.turns.count(turn => turn.clerk() == :you)
  Choice { position, lane } = (choices.get(made) else Choice { position: 0, lane: :short })
  keep = kind_of(cards[Int(position) % cards.size])
  if cards.size == 1 { return Move { keep, lane: none } }
  is_refused = lane == :return_loop and Notebook(:you, draft).loops_left() == 0
  Move { keep, lane: if is_refused { :long } else { lane } }
}

// A whole game, in an office and with moves that are drawn from `seed`. The page tests take a few
// of these, since they're too slow for hundreds of generated inputs.
pub fn drawn_game(seed: Int) -> SavedGame {
  var rng = random.new(seed)
  office: OfficeNumber = rng.between(1, office_count)
  choices = List.filled_by(deck_size, _ => Choice {
    position: u8(rng.below(256)),
    lane: Lane.all[rng.below(Lane.all.size)],
  })

  var draft = Game(office)
  while not draft.is_over() {
    if is_your_turn(draft) { draft.play(chosen_move(draft, choices)) } else { advance(edit draft) }
  }

  SavedGame.of(office, draft)
}

fn reloaded(saved: SavedGame) -> Game { json.decode<SavedGame>(json.encode(saved)).restore() }

test "a game that's saved after any move comes back as it stands at your next turn" (
  office: OfficeNumber,
  choices: List<Choice>,
) {
  var draft = Game(office)
  expect reloaded(SavedGame.of(office, draft)) == draft
  while not draft.is_over() {
    draft.play(chosen_move(draft, choices))
    saved = SavedGame.of(office, draft)
    while not is_your_turn(draft) and not draft.is_over() { advance(edit draft) }

    expect reloaded(saved) == draft
  }
}

test "an unfinished game is lost by any save but itself or a later one of the same game" (
  seed: u32,
) {
  whole = drawn_game(seed)
  (office, moves) = (whole.office, whole.moves)
  saves = List.filled_by(moves.size + 1, made => SavedGame { office, moves: moves[..made].list() })
  made = Int(seed) % saves.size
  is_under_way = 0 < made < moves.size
  for other_made, other in saves {
    expect saves[made].is_lost_by(other) == (is_under_way and other_made < made)
  }

  expect saves[made].is_lost_by(SavedGame { office: office % office_count + 1, moves })
    == is_under_way
  expect saves[made].is_lost_by(SavedGame {
    office,
    moves: [Move { ..moves[0], lane: none }] + moves,
  }) == is_under_way
}

test "a saved move that the rules refuse isn't one that can be lost" {
  first = Move { keep: :letter, lane: :short }
  damaged = SavedGame { office: 1, moves: [first, Move { keep: :clock, lane: :short }] }
  expect not damaged.is_lost_by(SavedGame { office: 1, moves: [first] })
  expect damaged.is_lost_by(SavedGame { office: 1 })
}
