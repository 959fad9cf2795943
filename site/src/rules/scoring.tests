import ./parcels { kind_of }
import ../testing/shorthand { cards_of }

expect score([], 0).total() == 0
expect Pile { kind: :letter, count: 4 }.points() == 1 + 2 + 3 + 4
expect Pile { kind: :gem, count: 5 }.points() == 3 + 4 + 5 + 5 + 5

test "the three best sets score, and each other parcel costs a point" {
  cards = cards_of([:gem, :book, :book, :tea, :tea, :tea, :letter, :plant])
  expect score(cards, 1) == Score { sets: 3 + 5 + 6, seals: 5, strays: -2 }
  expect strays(cards).map(pile => pile.kind) == [:plant, :letter]
}

test "of two sets with equal points, the smaller one is the stray" {
  cards = cards_of([:book, :book, :plant, :plant, :gem, :tea, :tea])
  expect strays(cards) == [Pile { kind: :gem, count: 1 }]
}

test "a fourth kind is a loss unless it displaces a weaker set" {
  cards = cards_of([:gem, :book, :letter])
  expect gain(cards, cards_of([:tea])[0]) == -1
  expect gain(cards, cards_of([:clock])[0]) == 3 - 1 - 1
}

fn total_choosing(chosen: [Kind], cards: [Card]) -> Int {
  var total = 0
  for at, card in cards {
    kind = kind_of(card)
    total += if chosen.has(kind) {
      min(kind.first_worth + count_of(kind, cards[..at]), 5)
    } else {
      -1
    }
  }

  total
}

test "no other choice of three kinds would score more" (cards: List<Card>) {
  var totals = List<Int>()
  for first in Kind.all {
    for second in Kind.all {
      for third in Kind.all { totals.push(total_choosing([first, second, third], cards)) }
    }
  }

  expect totals.max() == score(cards, 0).total()
}
