// Saved games and weeks for the tests to start from.
import random
import ../rules/game { Game }
import ../rules/network { Lane }
import ../rules/parcels { deck_size }
import ../rules/saved { SavedGame }
import ../rules/sitting { OfficeNumber, Sitting, office_count }
import ../rules/turns { Move }
import ../rules/week { Day, WeekNumber }
import ./players { Choice, chosen_move, greedy_week, played_against_rivals, played_greedily }

// The same save, with only the first `count` moves of its game or its latest day.
pub fn cut_to(saved: SavedGame, count: Int) -> SavedGame {
  SavedGame { ..saved, moves: saved.moves[..count].list() }
}

// A game in office 7. Your short tube there goes to Pip, and the eighth move is a last parcel.
const office_seven_moves: List<Move> = [
  Move { keep: :letter, lane: :short },
  Move { keep: :tea, lane: :short },
  Move { keep: :tea, lane: :short },
  Move { keep: :letter, lane: :short },
  Move { keep: :letter, lane: :short },
  Move { keep: :letter, lane: :short },
  Move { keep: :tea, lane: :short },
  Move { keep: :tea, lane: none },
  Move { keep: :plant, lane: :short },
]

pub fn office_seven_after(count: Int) -> SavedGame {
  cut_to(SavedGame { office: 7, moves: office_seven_moves }, count)
}

// A whole game, in an office and with moves that are drawn from `seed`. The page tests take a few
// of these, since they're too slow for hundreds of generated inputs.
pub fn drawn_game(seed: Int) -> SavedGame {
  var rng = random.new(seed)
  office: OfficeNumber = rng.between(1, office_count)
  choices = List.filled_by(deck_size, _ => Choice {
    position: u8(rng.below(256)),
    lane: Lane.all[rng.below(Lane.all.size)],
  })

  game = played_against_rivals(Game(office), now => chosen_move(now, choices))
  SavedGame.of(Sitting { office, game })
}

// A week that's been played greedily, up to the end of `day` or else to that many moves into it.
pub fn greedy_save(number: WeekNumber, day: Day, moves: Int? = none) -> SavedGame {
  morning = Sitting.morning(greedy_week(number, day))
  saved = SavedGame.of(Sitting { ..morning, game: played_greedily(morning.game) })
  if moves is some(count) { cut_to(saved, count) } else { saved }
}

// The whole of week 5, with Tuesday's moves changed.
pub fn with_damaged_tuesday(damage: fn(edit List<Move>)) -> SavedGame {
  var saved = greedy_save(5, :friday)
  if edit saved.week is some(week) { damage(edit week.earlier_days[1]) }
  saved
}
