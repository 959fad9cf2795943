// The row of small parcels on the ledge of a desk.
import icons { Icon }
import ../rules/network { Clerk }
import ../rules/notebook { Notebook, leanings }
import ../rules/parcels { Card, Kind, count_of }
import ./parcel { picture }

// A chip with no count is only a guess.
pub data Chip { key kind: Kind, count: Int? }

pub fn revealed(cards: [Card]) -> List<Chip> {
  chips = Kind.all.map(kind => Chip { kind, count: count_of(kind, cards) })
  chips.filter(chip => chip.count != 0)
}

pub fn inferred(clerk: Clerk, notes: Notebook) -> List<Chip> {
  if clerk == notes.owner { return revealed(notes.collection()) }
  leanings(notes.clues(), clerk).map(hunch => Chip {
    kind: hunch.kind,
    count: if hunch.certain > 0 { hunch.certain } else { none },
  })
}

// This goes inside an <svg>, centered on the origin.
pub view Chips(chips: [Chip]) {
  for at, chip in chips {
    spacing = min(33.0, 126.0 / F64(chips.size))
    x = (F64(at) - F64(chips.size - 1) / 2.0) * spacing
    <g
      class="chip-on-desk kind-{chip.kind.name}"
      class.guess={chip.count is none}
      transform="translate({x - 2.0} 0) scale({min(spacing / 28.0, 1.0)})"
    >
      <rect x="-12" y="-12" width="24" height="24" rx="5"/>
      <svg x="-9" y="-9" width="18" height="18">
        <Icon name={picture(chip.kind)} width="18" height="18"/>
      </svg>
      <circle cx="11" cy="9" r="7.5"/>
      <text x="11" y="9">
        if chip.count is some(count) { "{count}" } else { "?" }
      </text>
    </g>
  }
}
