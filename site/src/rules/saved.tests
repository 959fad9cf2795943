import ./office { advance }
import ./sitting { office_count }
import ../testing/players { Choice, chosen_move }
import ../testing/saves { cut_to, drawn_game, greedy_save, with_damaged_tuesday }

// Restoring uses `run_to_your_turn`, so the games that it's compared with don't.
fn let_rivals_play(edit game: Game) {
  while not is_your_turn(game) and not game.is_over() { advance(edit game) }
}

fn reloaded(saved: SavedGame) -> Game { json.decode<SavedGame>(json.encode(saved)).restore().game }

test "a game that's saved after any move comes back as it stands at your next turn" (
  office: OfficeNumber,
  choices: List<Choice>,
) {
  var game = Game(office)
  expect reloaded(SavedGame.of(Sitting { office, game })) == game
  while not game.is_over() {
    game.play(chosen_move(game, choices))
    saved = SavedGame.of(Sitting { office, game })
    let_rivals_play(edit game)
    expect reloaded(saved) == game
  }
}

test "an unfinished game is lost by any save but itself or a later one of the same game" (
  seed: u32,
) {
  whole = drawn_game(seed)
  (office, moves) = (whole.office, whole.moves)
  saves = List.filled_by(moves.size + 1, made => cut_to(whole, made))
  made = Int(seed) % saves.size
  is_under_way = 0 < made < moves.size
  for other_made, other in saves {
    expect saves[made].is_lost_by(other) == (is_under_way and other_made < made)
  }

  expect saves[made].is_lost_by(SavedGame { office: office % office_count + 1, moves })
    == is_under_way
  expect saves[made].is_lost_by(SavedGame {
    office,
    moves: [Move { ..moves[0], lane: none }] + moves,
  }) == is_under_way
}

test "a saved move that the rules refuse isn't one that can be lost" {
  first = Move { keep: :letter, lane: :short }
  damaged = SavedGame { office: 1, moves: [first, Move { keep: :clock, lane: :short }] }
  expect not damaged.is_lost_by(SavedGame { office: 1, moves: [first] })
  expect damaged.is_lost_by(SavedGame { office: 1 })
}

test "a single game is saved just as it was before there were weeks" {
  text = `{"office":7,"moves":[{"keep":"letter","lane":"short"}]}`
  sitting = json.decode<SavedGame>(text).restore()
  expect sitting.contest() == :game(7) and sitting.game.loops == [2, 2, 2, 2, 2]
  expect json.encode(SavedGame.of(sitting)) == text
}

// Every save of a week, in order: each morning's, and one after each move.
fn saves_of_week(number: WeekNumber, choices: [Choice]) -> List<(SavedGame, Sitting)> {
  var saves = List<(SavedGame, Sitting)>(), week = Week(number)
  loop {
    var sitting = Sitting.morning(week)
    saves.push((SavedGame.of(sitting), sitting))
    while not sitting.game.is_over() {
      sitting.game.play(chosen_move(sitting.game, choices))
      saved = SavedGame.of(sitting)
      let_rivals_play(edit sitting.game)
      saves.push((saved, sitting))
    }

    week = week.after(sitting.game) else return saves
  }
}

test "a week that's saved at any point comes back the same, earlier days and all" (
  number: WeekNumber,
  choices: List<Choice>,
  point: u16,
) {
  set_time_limit(120s)
  saves = saves_of_week(number, choices)
  for (saved, sitting) in [saves[Int(point) % saves.size], saves[saves.size - 1]] {
    expect json.decode<SavedGame>(json.encode(saved)).restore() == sitting
  }
}

test "a week is unfinished from your first move until Friday ends, between days too" {
  set_time_limit(120s)
  saves = saves_of_week(5, []).map(((saved, _)) => saved)
  for at, saved in saves {
    is_unfinished = 0 < at < saves.size - 1
    expect saved.is_lost_by(SavedGame { ..saved, week: none }) == is_unfinished
    expect saved.is_lost_by(saves[0]) == is_unfinished
    expect not saved.is_lost_by(saved) and not saved.is_lost_by(saves[saves.size - 1])
  }

  expect greedy_save(5, :tuesday, moves: 1).is_lost_by(greedy_save(5, :monday))
  expect greedy_save(5, :tuesday, moves: 0).is_lost_by(greedy_save(5, :monday, moves: 3))
  expect SavedGame { ..saves[1], week: none }.is_lost_by(saves[1])
}

test "a week with an illegal or a missing move resumes there, without the later days" {
  second_loop = with_damaged_tuesday(moves => moves[1].lane = :return_loop)
  expect SavedGame.of(second_loop.restore()) == greedy_save(5, :tuesday, moves: 1)
  cut_short = with_damaged_tuesday(moves => moves.truncate(4))
  expect SavedGame.of(cut_short.restore()) == greedy_save(5, :tuesday, moves: 4)
  overlong = with_damaged_tuesday(moves => moves.push(Move { keep: :gem, lane: :short }))
  expect SavedGame.of(overlong.restore()) == greedy_save(5, :tuesday)

  // What was dropped can't be lost, but what's left is unfinished again.
  expect not second_loop.is_lost_by(greedy_save(5, :tuesday, moves: 1))
  expect second_loop.is_lost_by(SavedGame { office: 22 })
}

test "a saved week has no day after Friday" {
  whole = greedy_save(5, :friday)
  var longer = copy whole
  if edit longer.week is some(week) { week.earlier_days += [whole.moves, whole.moves] }
  expect SavedGame.of(longer.restore()) == whole
}
