// All that one clerk knows about the cards, and what they can work out from it. Your own notes on
// the page come from a Notebook too, so you and your rivals reason from the same kind of evidence.
import ./game { Game }
import ./network { Clerk }
import ./parcels { Card, Kind, count_of, deck_size }
import ./turns { Canister, LoopCount, Opening, Turn, loops_left }

// `loops` is how many the owner began with, and `open` is the canister on their desk, which they
// haven't yet chosen from.
pub type Notebook {
  pub readonly owner: Clerk,
  pub readonly loops: LoopCount,
  pub readonly turns: List<Turn>,
  pub readonly open: Opening?,
}
  // A notebook has nothing but canisters that its owner opened.
  claim every turn in @turns { turn.opening.arrival.clerk == @owner }
  claim if @open is some(opening) { opening.arrival.clerk == @owner }

pub fn Notebook.new(owner: Clerk, game: Game) -> Notebook {
  claim result.owner == owner and result.loops == game.loops[Int(owner)]
  claim result.turns == game.turns.filter(turn => turn.opening.arrival.clerk == owner)
  claim result.open == if game.waiting()?.clerk == owner { game.opening() } else { none }

  Notebook {
    owner,
    loops: game.loops[Int(owner)],
    turns: game.turns.filter(turn => turn.clerk() == owner),
    open: if game.waiting()?.clerk == owner { game.opening() } else { none },
  }
}

pub fn Notebook.collection(self) -> List<Card> { @turns.map(turn => turn.kept) }

pub fn Notebook.loops_left(self) -> Int { loops_left(@owner, @loops, @turns) }

// What was in a canister when the owner last saw it, or none if they never have.
pub fn Notebook.last_seen_in(self, canister: Canister) -> List<Card>? {
  claim never panics

  if @open is some(opening) and opening.arrival.canister == canister { return opening.cards }
  @turns.last_where(turn => turn.canister() == canister)?.leftovers()
}

// Whether a card was in any canister when the owner opened it.
pub fn Notebook.has_seen(self, card: Card) -> Bool {
  @turns.any(turn => turn.opening.cards.has(card))
    or (@open is some(opening) and opening.cards.has(card))
}

fn Notebook.openings(self) -> List<Opening> {
  var openings = @turns.map(turn => turn.opening)
  if @open is some(opening) { openings.push(opening) }
  openings
}

// How many turns `clerk` is known to get, from the slips and from what the owner has sent them.
pub fn Notebook.known_turns(self, clerk: Clerk) -> Int {
  openings = @openings()
  Canister.all.sum(canister => {
    latest = openings.last_where(opening => opening.arrival.canister == canister) else return 0
    is_theirs_next = @turns.any(turn => turn.opening == latest and turn.tube?.to == clerk)
    latest.slip.count(signer => signer == clerk) + if is_theirs_next { 1 } else { 0 }
  })
}

// A canister came back without these cards. Each new signature on its slip took one of them.
pub data Clue { canister: Canister, tick: Int, missing: List<Card>, signers: List<Clerk> }
  where missing.size <= deck_size

// The oldest comes first.
pub fn Notebook.clues(self) -> List<Clue> {
  var clues = List<Clue>()
  for at, opening in @openings() {
    canister = opening.arrival.canister
    sent = @turns[..at].last_where(turn => turn.canister() == canister) else continue
    missing = sent.leftovers().filter(card => not opening.cards.has(card))
    if missing.is_empty() { continue }
    signers = opening.slip.last_items(missing.size).list()
    clues.push(Clue { canister, tick: opening.arrival.tick, missing, signers })
  }

  clues
}

// A clerk has taken at least `certain` of a kind. `expected` is how many they'd have on average, if
// each missing card were as likely to have gone to one signature as to another.
pub data Hunch { key kind: Kind, certain: Int = 0, expected: F64 = 0.0 }

pub fn hunch(clues: [Clue], clerk: Clerk, kind: Kind) -> Hunch {
  claim never panics

  var found = Hunch { kind }
  for clue in clues {
    taken = count_of(kind, clue.missing)
    theirs = clue.signers.count(signer => signer == clerk)
    others = clue.signers.size - theirs
    found.certain += max(taken - others, 0)
    found.expected += F64(taken * theirs) / F64(clue.signers.size)
  }

  found
}

// The kinds that a clerk seems to collect, with the strongest evidence first.
pub fn leanings(clues: [Clue], clerk: Clerk) -> List<Hunch> {
  hunches = Kind.all.map(kind => hunch(clues, clerk, kind))
  hunches.filter(it => it.expected >= 0.5).sorted_by(it => (-it.certain, (-it.expected).sort_key()))
}
