// What a collection is worth.
import ./parcels { Card, Kind, count_of }

pub const sets_that_score = 3
pub const stray_penalty = 1

// Without this limit, taking nothing but the commonest kind would win most games.
pub const top_worth = 5

// The first clerk to hold this many of a kind wins its seal.
pub const seal_size = 3
pub const seal_points = 5

// All of one kind that a clerk holds.
pub data Pile { key kind: Kind, count: Size }

pub data Score { sets: Int, seals: Int, strays: Int }

pub fn Score.total(self) -> Int { @sets + @seals + @strays }

// Each parcel in a set is worth one more than the parcel before it, up to `top_worth`.
pub fn worth(kind: Kind, held_before: Int) -> Int { min(kind.first_worth + held_before, top_worth) }

pub fn Pile.points(self) -> Int {
  claim @count <= result <= top_worth * @count
  claim never panics

  List.filled_by(@count, held => worth(@kind, held)).sum()
}

// A pile that scores also escapes the penalty for strays, so both decide which piles are best.
fn best_first(cards: [Card]) -> List<Pile> {
  claim result.size == Kind.all.size
  claim every pile in result { pile.count <= cards.size }

  piles = Kind.all.map(kind => Pile { kind, count: count_of(kind, cards) })
  piles.sorted_by(pile => -(pile.points() + pile.count * stray_penalty))
}

// The piles that don't score.
pub fn strays(cards: [Card]) -> List<Pile> {
  claim result.size <= Kind.all.size - sets_that_score
  claim every pile in result { pile.count <= cards.size }

  best_first(cards)[sets_that_score..].filter(pile => pile.count > 0)
}

pub fn score(cards: [Card], seal_count: Size) -> Score {
  claim never panics

  // These lead to the bounds that `standings.score_of` claims for a week's table. Of fifty cards,
  // the sets score at most 750, and the strays cost at most 150.
  claim 0 <= result.sets <= sets_that_score * top_worth * cards.size
  claim -3 * cards.size <= result.strays <= 0

  Score {
    sets: best_first(cards)[..sets_that_score].sum(pile => pile.points()),
    seals: seal_count * seal_points,
    strays: -strays(cards).sum(pile => pile.count) * stray_penalty,
  }
}

// How much keeping `card` would change the score, apart from any seal.
pub fn gain(cards: [Card], card: Card) -> Int {
  claim never panics

  score(cards.list() + [card], 0).total() - score(cards, 0).total()
}
