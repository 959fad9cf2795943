// Your collection, laid out so that it also shows what each further parcel would be worth, and how
// many are still to be had.
import ../rules/parcels { Kind, count_of }
import ../rules/scoring { Pile, seal_points, seal_size, stray_penalty, worth }
import ../rules/standings { score_of, sealing_turn }
import ../rules/supply { still_to_be_had }
import ../session
import ./parcel { Token }
import ./words { signed }

pub view Shelf() {
  live cards = session.notes.collection()
  live score = score_of(:you, session.game)

  <section class="panel shelf" aria-label="Your shelf">
    <header>
      <h2>"Your shelf"</h2>
      <strong class="total">{@score.total().with_noun("point", "points")}</strong>
    </header>
    <ul>
      for kind in Kind.all {
        pile = Pile { kind, count: count_of(kind, @cards) }
        more = still_to_be_had(kind, session.game)
        <Row pile={pile} more={more} is_stray={scoring.strays(@cards).has(pile)}/>
      }
    </ul>
    <p class="muted">
      "Your best three sets score, and any other parcel costs {stray_penalty}. "
      "The first clerk with {seal_size} of a kind wins its seal, worth {seal_points}."
    </p>
  </section>
}

view Row(pile: Pile, more: Int, is_stray: Bool) {
  <li class="kind-{pile.kind.name}" class.stray={is_stray}>
    <Token kind={pile.kind}/>
    <span class="name">{pile.kind.many}</span>
    <span class="more" class.none-left={more == 0}>
      if more == 0 { "None left" } else { "Up to {more} more" }
    </span>
    <span class="slots" role="img" aria-label="{pile.count} of {pile.kind.copies}">
      for held in 0..pile.kind.copies {
        <span
          class="slot"
          class.filled={held < pile.count}
          class.crossed={held >= pile.count + more}
        >
          "{worth(pile.kind, held)}"
        </span>
      }
    </span>
    <Seal kind={pile.kind}/>
    <span class="points">
      if is_stray { {signed(-pile.count * stray_penalty)} } else { "{pile.points()}" }
    </span>
  </li>
}

// You're told when a seal has gone, but not to whom.
table SealState | mark: Str        | tip: Str {
  open          | "★"              | "This seal is still to be won"
  won           | "+{seal_points}" | "You won this seal"
  gone          | "gone"           | "A rival won this seal"
}

view Seal(kind: Kind) {
  live state: SealState = match sealing_turn(kind, session.game.turns)?.clerk() {
    none => :open
    some(:you) => :won
    some(_) => :gone
  }

  <span class="seal seal-{@state.name}" role="img" aria-label={@state.tip} data-tip={@state.tip}>
    {@state.mark}
  </span>
}
