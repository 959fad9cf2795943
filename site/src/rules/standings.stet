// Who won the seals, and who is ahead.
import ./game { Game }
import ./network { Clerk }
import ./parcels { Card, Kind, count_of, kind_of }
import ./scoring { Score, gain, score, seal_points, seal_size }
import ./turns { Turn }

pub data Standing { key clerk: Clerk, place: Int, score: Score }

// The turn on which a kind's seal was won, if it has been.
pub fn sealing_turn(kind: Kind, turns: [Turn]) -> read Turn? {
  var held = Map<Clerk, Int>()
  for turn in turns {
    if kind_of(turn.kept) != kind { continue }
    held.get_or_insert(turn.clerk(), 0) += 1
    if held.get(turn.clerk()) == seal_size { return turn }
  }

  none
}

pub fn seals_of(clerk: Clerk, turns: [Turn]) -> List<Kind> {
  Kind.all.filter(kind => sealing_turn(kind, turns)?.clerk() == clerk)
}

pub fn score_of(clerk: Clerk, game: Game) -> Score {
  score(game.cards_at(:held_by(clerk)), seals_of(clerk, game.turns).size)
}

pub fn would_win_seal(clerk: Clerk, kind: Kind, game: Game) -> Bool {
  held = count_of(kind, game.cards_at(:held_by(clerk)))
  held + 1 == seal_size and sealing_turn(kind, game.turns) is none
}

// How much keeping `card` now would change a clerk's score.
pub fn gain_for(clerk: Clerk, card: Card, game: Game) -> Int {
  seal = if would_win_seal(clerk, kind_of(card), game) { seal_points } else { 0 }
  gain(game.cards_at(:held_by(clerk)), card) + seal
}

// The best comes first, and clerks with equal scores share a place.
pub fn standings(game: Game) -> List<Standing> {
  scores = Clerk.all.map(clerk => score_of(clerk, game))
  rows = Clerk.all.map(clerk => Standing {
    clerk,
    place: 1 + scores.count(other => other.total() > scores[Int(clerk)].total()),
    score: scores[Int(clerk)],
  })

  rows.sorted_by(row => row.place)
}
