// What you may know during a game, and what follows from it. The expected page is worked out from
// a Known alone, so a field that's added here is a decision that it's no secret.
import ../rules/network { Clerk, Network }
import ../rules/notebook { Notebook, leanings }
import ../rules/parcels { Card, Kind, count_of, kind_of }
import ../rules/scoring { gain }
import ../rules/sitting { Sitting }
import ../rules/standings { sealing_turn, seals_of }
import ../rules/turns { Arrival, Canister }
import ../rules/week { Week }
import ../views/words { signed }

// Your notebook, what anyone can see by watching the office, and a week's earlier days.
pub data Known {
  office: Int,
  week: Week?,
  notes: Notebook,
  network: Network,
  now: Int,
  stops: List<Arrival?>,
  parcels_inside: List<Int>,
  parcels_held: List<Int>,
  your_seals: List<Kind>,
  open_seals: List<Kind>,
}

pub fn known_of(sitting: Sitting) -> Known {
  game = sitting.game
  Known {
    office: sitting.office,
    week: sitting.week,
    notes: Notebook(:you, game),
    network: game.network,
    now: game.now,
    stops: Canister.all.map(canister => game.next_stop(canister)),
    parcels_inside: Canister.all.map(canister => game.cards_at(:inside(canister)).size),
    parcels_held: Clerk.all.map(clerk => game.cards_at(:held_by(clerk)).size),
    your_seals: seals_of(:you, game.turns),
    open_seals: Kind.all.filter(kind => sealing_turn(kind, game.turns) is none),
  }
}

// What you last saw in a canister that still has something in it.
pub fn remembered(canister: Canister, known: Known) -> List<Card>? {
  if known.parcels_inside[Int(canister)] == 0 { return none }
  if known.notes.open is some(opening) and opening.arrival.canister == canister {
    return opening.cards
  }

  turn = try known.notes.turns.filter(it => it.canister() == canister).last()
  turn.opening.cards.filter(card => card != turn.kept)
}

// The kinds on a clerk's ledge, and the mark on each.
pub fn ledge(clerk: Clerk, known: Known) -> List<(Kind, Text)> {
  if clerk == :you {
    yours = known.notes.collection()
    return Kind.all
      .filter(kind => count_of(kind, yours) > 0)
      .map(kind => (kind, "{count_of(kind, yours)}"))
  }

  leanings(known.notes.clues(), clerk)
    .map(it => (it.kind, if it.certain > 0 { "{it.certain}" } else { "?" }))
}

pub fn wins_seal(kind: Kind, known: Known) -> Bool {
  count_of(kind, known.notes.collection()) == 2 and known.open_seals.has(kind)
}

pub fn points_for(card: Card, known: Known) -> Text {
  seal = if wins_seal(kind_of(card), known) { 5 } else { 0 }
  signed(gain(known.notes.collection(), card) + seal)
}

// The most of a kind that could be left, counted parcel by parcel.
pub fn most_left(kind: Kind, known: Known) -> Int {
  var openings = known.notes.turns.map(turn => turn.opening)
  if known.notes.open is some(opening) { openings.push(opening) }
  var unseen = kind.copies, most = 0
  for canister in Canister.all {
    first = openings.first_where(it => it.arrival.canister == canister) else continue
    unseen -= count_of(kind, first.cards)
  }

  for canister in Canister.all {
    seen = remembered(canister, known)
    for parcel in 0..known.parcels_inside[Int(canister)] {
      if seen is some(cards) {
        if parcel < count_of(kind, cards) { most += 1 }
      } else if unseen > 0 {
        unseen -= 1
        most += 1
      }
    }
  }

  if known.open_seals.has(kind) or known.your_seals.has(kind) { return most }
  min(most, kind.copies - 3 - count_of(kind, known.notes.collection()))
}

// The notebook's pages.
pub type Section = canisters | clues | rivals | week

pub fn sections(known: Known) -> List<Section> {
  Section.all.filter(section => section != :week or known.week is not none)
}

pub fn tab_for(section: Section) -> Text { "[role=tab]:nth-child({Int(section) + 1})" }
