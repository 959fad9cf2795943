import icons { Icon }
import ../rules/parcels { Card, Kind, count_of, kind_of }

pub table picture(kind: Kind) -> icons.Drawing {
  :letter => icons.mail
  :tea    => icons.coffee
  :book   => icons.book_open
  :plant  => icons.sprout
  :clock  => icons.alarm_clock
  :gem    => icons.gem
}

pub view Token(kind: Kind) {
  <span class="token kind-{kind.name}"><Icon name={picture(kind)}/></span>
}

pub view Tokens(cards: [Card]) {
  <span class="tokens" role="img" aria-label={describe(cards)} data-tip={describe(cards)}>
    for card in cards { <Token kind={kind_of(card)}/> }
  </span>
}

// Such as "2 letters, 1 book and 1 gem".
pub fn describe(cards: [Card]) -> Text {
  kinds = Kind.all.filter(kind => count_of(kind, cards) > 0)
  in_words(kinds.map(kind => kind.counted(count_of(kind, cards))))
}

pub fn in_words(items: [Text]) -> Text {
  last = items.last() else return "nothing"
  if items.size == 1 { last } else { "{items[..items.size - 1].join(", ")} and {last}" }
}

expect describe([0, 1, 20, 49]) == "2 letters, 1 book and 1 gem"
expect describe([10]) == "1 tea tin"
