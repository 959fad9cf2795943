// The deck. Each card is one parcel, and the rarer kinds start out worth more.
import json { Json }

pub table Kind | one: Str  | many: Str  | copies: Int | first_worth: Int {
  letter       | "letter"  | "letters"  | 10          | 1
  tea          | "tea tin" | "tea tins" | 10          | 1
  book         | "book"    | "books"    | 8           | 2
  plant        | "plant"   | "plants"   | 8           | 2
  clock        | "clock"   | "clocks"   | 7           | 3
  gem          | "gem"     | "gems"     | 7           | 3
}

pub Kind is Json

pub const deck_size = 50

// A card is known by its position in the unshuffled deck.
pub type Card = Int where 0 <= it < deck_size

pub const whole_deck: List<Card> = List.filled_by(deck_size, card => card)

pub proof fn deck_is_in_order() {
  claim whole_deck.size == deck_size and every at, card in whole_deck { card == at }
}

const deck: List<Kind> = Kind.all.flat_map(kind => List.filled(kind.copies, kind))

pub fn kind_of(card: Card) -> Kind {
  claim result == match card {
    0..=9 => Kind.letter
    10..=19 => Kind.tea
    20..=27 => Kind.book
    28..=35 => Kind.plant
    36..=42 => Kind.clock
    else => Kind.gem
  }

  deck[card]
}

pub fn count_of(kind: Kind, cards: [Card]) -> Int { cards.count(card => kind_of(card) == kind) }

// Such as "1 gem" or "3 gems".
pub fn Kind.counted(self, count: Int) -> Text { count.with_noun(@one, @many) }

expect deck.size == deck_size
expect kind_of(9) == :letter and kind_of(10) == :tea and kind_of(49) == :gem
expect Kind.all.map(kind => deck.count(it => it == kind)) == [10, 10, 8, 8, 7, 7]
