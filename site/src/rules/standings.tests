import ./network { Lane }
import ./turns { Arrival, Opening }
import ../testing/players { played, step }
import ../testing/score_model { plain_score }

// Each of these clerks in turn keeps a letter.
fn letters_kept_by(clerks: [Clerk]) -> List<Turn> {
  List.filled_by(clerks.size, at => {
    arrival = Arrival { canister: :a, clerk: clerks[at], tick: at }
    Turn { opening: Opening { arrival, cards: [at], slip: [] }, kept: at, tube: none }
  })
}

test "a seal goes to the first clerk with three, and stays when they're overtaken" {
  turns = letters_kept_by([:pip, :you, :pip, :you, :you, :pip, :pip])
  expect sealing_turn(:letter, turns[..4]) is none
  expect sealing_turn(:letter, turns)?.tick() == 4
  expect seals_of(:you, turns) == [:letter]
  expect seals_of(:pip, turns).is_empty()
}

test "before anyone has a parcel, everyone shares first place" {
  expect standings(Game(1)).map(row => row.place) == [1, 1, 1, 1, 1]
}

test "a better score has a better place, and a tie shares one" (seed: u32, lanes: List<Lane>) {
  rows = standings(played(seed, lanes))
  expect rows[0].place == 1 and Set.of(rows.map(row => row.clerk)).size == 5
  for at in 1..rows.size {
    lead = rows[at - 1].score.total() - rows[at].score.total()
    expect lead >= 0
    expect rows[at].place == if lead == 0 { rows[at - 1].place } else { at + 1 }
  }
}

test "a card changes the score by just what was promised" (seed: u32, lanes: List<Lane>) {
  var game = Game(seed)
  for at in 0..50 {
    before = copy game
    _ = step(edit game, lanes.get(at) else :short)
    (clerk, kept) = (game.turns[at].clerk(), game.turns[at].kept)
    change = score_of(clerk, game).total() - score_of(clerk, before).total()
    expect change == gain_for(clerk, kept, before)
  }
}

test "every total is what the record adds up to" (seed: u32, lanes: List<Lane>) {
  game = played(seed, lanes)
  for row in standings(game) {
    expect row.score.total() == plain_score(row.clerk, game.turns)
  }
}
