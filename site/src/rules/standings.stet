// Who won the seals, and who is ahead.
import ./game { Game }
import ./network { Clerk }
import ./parcels { Card, Kind, count_of, kind_of }
import ./scoring { Score, gain, score, seal_points, seal_size }
import ./turns { Turn }

pub data Standing { key clerk: Clerk, place: Int, score: Score }

// How many of a kind a clerk kept on these turns.
pub spec fn kept_by(clerk: Clerk, kind: Kind, turns: [Turn]) -> Int {
  turns.count(turn => turn.opening.arrival.clerk == clerk and kind_of(turn.kept) == kind)
}

spec fn nobody_has_three(kind: Kind, turns: [Turn]) -> Bool {
  every clerk: Clerk { kept_by(clerk, kind, turns) < 3 }
}

// The turn on which a kind's seal was won, if it has been.
pub fn sealing_turn(kind: Kind, turns: [Turn]) -> read Turn? {
  claim (result is none) == nobody_has_three(kind, turns)

  // It's the first turn after which anyone has three.
  claim if result is some(won) {
    any at, turn in turns {
      turn == won
        and nobody_has_three(kind, turns[..at])
        and kept_by(won.opening.arrival.clerk, kind, turns[..at + 1]) == 3
    }
  }

  var held = Map<Clerk, Int>()
  for at, turn in turns {
    invariant nobody_has_three(kind, turns[..at])
    invariant every clerk: Clerk {
      (held.get(clerk) else 0) == kept_by(clerk, kind, turns[..at])
    }

    if kind_of(turn.kept) != kind { continue }
    held.get_or_insert(turn.clerk(), 0) += 1
    if held.get(turn.clerk()) == seal_size { return turn }
  }

  none
}

proof fn kept_only_grows(clerk: Clerk, kind: Kind, turns: [Turn], sooner: Int, later: Int) {
  require 0 <= sooner <= later <= turns.size
  claim kept_by(clerk, kind, turns[..sooner]) <= kept_by(clerk, kind, turns[..later])
}

spec fn wins_at(at: Int, kind: Kind, turns: [Turn]) -> Bool {
  0 <= at < turns.size
    and nobody_has_three(kind, turns[..at])
    and kept_by(turns[at].opening.arrival.clerk, kind, turns[..at + 1]) == 3
}

proof fn winning_turn_is_found(kind: Kind, turns: [Turn], at: Int) {
  require wins_at(at, kind, turns)
  claim sealing_turn(kind, turns) == turns[at]

  kept_only_grows(turns[at].clerk(), kind, turns, at + 1, turns.size)
}

pub proof fn seal_stays_won(kind: Kind, turns: [Turn], later: [Turn]) {
  require turns.size <= later.size and later[..turns.size] == turns
  claim if sealing_turn(kind, turns) is some(won) { sealing_turn(kind, later) == won }

  prove every at in 0..turns.size {
    if wins_at(at, kind, turns) { sealing_turn(kind, later) == turns[at] }
  } by {
    if wins_at(at, kind, turns) { winning_turn_is_found(kind, later, at) }
  }
}

pub fn seals_of(clerk: Clerk, turns: [Turn]) -> List<Kind> {
  claim every kind: Kind {
    result.has(kind) == (sealing_turn(kind, turns)?.opening.arrival.clerk == clerk)
  }

  Kind.all.filter(kind => sealing_turn(kind, turns)?.clerk() == clerk)
}

pub fn score_of(clerk: Clerk, game: Game) -> Score {
  claim never panics

  // `merits.points_in` stores a total as `Points`, which has these bounds so that a week's sums
  // can't overflow. The proof that restoring a saved week never panics relies on both.
  claim -1000 <= result.sets + result.seals + result.strays <= 1000

  claim result.seals
    == 5 * Kind.all.count(kind => sealing_turn(kind, game.turns)?.opening.arrival.clerk == clerk)

  score(game.cards_at(:held_by(clerk)), seals_of(clerk, game.turns).size)
}

pub fn would_win_seal(clerk: Clerk, kind: Kind, game: Game) -> Bool {
  held = count_of(kind, game.cards_at(:held_by(clerk)))
  held + 1 == seal_size and sealing_turn(kind, game.turns) is none
}

// How much keeping `card` now would change a clerk's score.
pub fn gain_for(clerk: Clerk, card: Card, game: Game) -> Int {
  seal = if would_win_seal(clerk, kind_of(card), game) { seal_points } else { 0 }
  gain(game.cards_at(:held_by(clerk)), card) + seal
}

// The best comes first, and clerks with equal scores share a place.
pub fn standings(game: Game) -> List<Standing> {
  claim every clerk: Clerk { result.count(row => row.clerk == clerk) == 1 }
  claim every row in result { row.score == score_of(row.clerk, game) }
  claim every row in result {
    row.place == 1 + result.count(other => other.score.total() > row.score.total())
  }

  claim every at in 1..result.size { result[at - 1].score.total() >= result[at].score.total() }

  scores = Clerk.all.map(clerk => score_of(clerk, game))
  rows = Clerk.all.map(clerk => Standing {
    clerk,
    place: 1 + scores.count(other => other.total() > scores[Int(clerk)].total()),
    score: scores[Int(clerk)],
  })

  prove every row in rows {
    row.place == 1 + rows.count(other => other.score.total() > row.score.total())
  }

  prove every row in rows {
    every other in rows {
      if other.score.total() > row.score.total() { other.place < row.place }
    }
  }

  rows.sorted_by(row => row.place)
}
