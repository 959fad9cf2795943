// Short ways to write a collection and a week's table.
import ../rules/merits { Rank }
import ../rules/parcels { Card, Kind, count_of, deck_size, kind_of }

pub fn cards_of(kinds: [Kind]) -> List<Card> {
  var cards = List<Card>()
  for card in 0..deck_size {
    kind = kind_of(card)
    if count_of(kind, cards) < kinds.count(other => other == kind) { cards.push(card) }
  }

  cards
}

// Each row is a place, a clerk, their merits and their total points.
pub fn written(rows: [Rank]) -> Text {
  rows.map(row => "{row.place} {row.clerk.title} {row.merits} {row.total}").join(", ")
}
