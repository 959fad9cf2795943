// The sentences that tell you what's going on.
import ../rules/game { Game }
import ../rules/network { Clerk, Network }
import ../rules/notebook { Clue, Notebook }
import ../rules/parcels { kind_of }
import ../rules/sitting { Contest }
import ../rules/turns { Canister, Opening, Turn }
import ./parcel { describe, in_words }

pub fn ticks(count: Int) -> Text { count.with_noun("tick", "ticks") }

pub table noun(contest: Contest) -> Str {
  :game(_) => "game"
  :week(_) => "week"
}

pub fn signed(points: Int) -> Text {
  if points < 0 { "−{-points}" } else { "+{points}" }
}

pub fn figure(points: Int) -> Text {
  if points < 0 { signed(points) } else { "{points}" }
}

// Such as "Pip (×2) and Otto".
pub fn signers(slip: [Clerk]) -> Text {
  in_words(Clerk.all.filter(clerk => slip.has(clerk)).map(clerk => {
    times = slip.count(signer => signer == clerk)
    if times > 1 { "{clerk.title} (×{times})" } else { "{clerk.title}" }
  }))
}

pub fn headline(game: Game) -> Text {
  if game.waiting() is some(arrival) and arrival.clerk == :you {
    "Canister {arrival.canister.letter} is at your desk"
  } else {
    "The tubes are humming"
  }
}

// What has happened to the canister that's open, or else what you did with the last one.
pub fn news(notes: Notebook) -> Text {
  if notes.open is some(opening) { return history(opening, notes) }
  if notes.turns.last() is some(turn) { report(turn) } else { "" }
}

fn history(opening: Opening, notes: Notebook) -> Text {
  if opening.slip.is_empty() {
    return "Collect sets of parcels to outscore four rivals. Choose your tubes well, and what you leave may come back to you."
  }

  if opening.slip.last() == :you { return "It's back from your loop, untouched." }
  if opening.slip.has(:you) and notes.clues().last() is some(clue) {
    return "Since you sent it, {signers(clue.signers)} took {describe(clue.missing)}."
  }

  "It's new to you. {signers(opening.slip)} opened it first."
}

pub fn report(turn: Turn) -> Text {
  kept = "{turn.clerk().title} kept a {kind_of(turn.kept).one} from {turn.canister().letter}"
  tube = turn.tube else return "{kept}, which emptied it."
  if tube.lane == :return_loop { return "{kept}, and sent the rest round the loop." }
  "{kept}, and sent the rest to {as_object(tube.to)}."
}

pub fn as_object(clerk: Clerk) -> Str {
  if clerk == :you { "you" } else { clerk.title }
}

pub fn forecast(game: Game) -> Text {
  stops = Canister.all.filter_map(canister => game.next_stop(canister))
  next = stops.filter(stop => stop.clerk == :you).min_by(stop => stop.tick)
    else return "Nothing is on its way to you yet."
  if next.tick == game.now { return "Canister {next.canister.letter} is in the queue." }
  "Canister {next.canister.letter} reaches you in {ticks(next.tick - game.now)}."
}

pub fn whereabouts(canister: Canister, game: Game) -> Text {
  stop = game.next_stop(canister) else return "Empty"
  if stop.tick == game.now { return "With {as_object(stop.clerk)}" }
  "{stop.clerk.title} in {ticks(stop.tick - game.now)}"
}

// A desk's lanes run from its quickest tube to its slowest, and then its loop.
pub fn tubes(clerk: Clerk, network: Network) -> Text {
  times = network.tubes_from(clerk).map(
    tube => "{if tube.lane == :return_loop { "loop" } else { as_object(tube.to) }} {tube.ticks}"
  )
  "Tubes, in ticks: {times.join(", ")}."
}
