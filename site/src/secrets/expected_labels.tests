// The tooltips that the page should have, and its labels for screen readers, part by part, from its
// top to its bottom.
import test_tabs { BrowserTab, css }
import ../rules/parcels { Card, Kind, count_of, kind_of }
import ../rules/turns { Canister }
import ../views/parcel { describe }
import ../views/words
import ./expected_text { week_columns }
import ./known { Known, Section, points_for, remembered, sections, tab_for, wins_seal }
import ./labels { Label, expect_labels, label, tip }

// `over` has the labels of a dialog or a toast that's over the page.
pub fn check_labels(
  tab: BrowserTab,
  section: Section,
  known: Known,
  picked: Kind? = none,
  over: [Label] = [],
) {
  panels = tray_labels(known, picked) + shelf_labels(known) + notebook_labels(section, known)
  expect_labels(tab, frame_labels(known) + panels + over.list())
  expect tab.title() == "Draft by Pneumatic Tube"

  // In a drawing, tooltips and descriptions are elements, and only the pipes have any.
  tubes = known.network.tubes()
  expect tab.count(css("title, desc")) == tubes.size
  for tube in tubes {
    expect tab.name_of(css(".pipe.clerk-{tube.from.name}.lane-{tube.lane.name}"))
      == "{tube.from.title} → {tube.to.title}: {words.ticks(tube.ticks)}"
  }
}

fn frame_labels(known: Known) -> List<Label> {
  linked = if known.week is none { "office" } else { "week" }
  (speed, sound) = (".toolbar > :nth-child(2)", ".toolbar > :nth-child(3)")
  tip(speed, "Triple speed") + tip(sound, "Sound") + [
    label(speed, "aria-pressed", "false"),
    label(sound, "aria-pressed", "false"),
    label(".share", "data-tip", "Copy a link to this {linked}"),
    label(".office-map", "aria-label", "A map of the five desks and the tubes between them"),
    label(".toasts", "aria-label", "Notifications"),
  ]
}

fn tray_labels(known: Known, picked: Kind?) -> List<Label> {
  var labels = [label(".tray", "aria-label", "Your tray")].list()
  opening = known.notes.open else return labels
  for kind in Kind.all {
    card = opening.cards.first_where(it => kind_of(it) == kind) else continue
    (stack, count) = (".parcel.kind-{kind.name}", count_of(kind, opening.cards))
    labels += [
      label(stack, "aria-label", "Keep a {kind.one}"),
      label(stack, "aria-description", "{points_for(card, known)} points. There are {count} here."),
      label(stack, "aria-pressed", "{picked == kind}"),
    ]
    if wins_seal(kind, known) {
      labels.push(label("{stack} .seal", "data-tip", "This wins the seal"))
    }
  }

  labels
}

fn shelf_labels(known: Known) -> List<Label> {
  var labels = [label(".shelf", "aria-label", "Your shelf")].list()
  for kind in Kind.all {
    (row, count) = (".shelf .kind-{kind.name}", count_of(kind, known.notes.collection()))
    labels.push(label("{row} .slots", "aria-label", "{count} of {kind.copies}"))
    labels += tip(
      "{row} .seal",
      if known.open_seals.has(kind) {
        "This seal is still to be won"
      } else if known.your_seals.has(kind) {
        "You won this seal"
      } else {
        "A rival won this seal"
      },
    )
  }

  labels
}

fn notebook_labels(section: Section, known: Known) -> List<Label> {
  var labels = [
    label(".under", "aria-label", "Your notebook"),
    label("[role=tablist]", "aria-label", "Notebook"),
    label(".page", "aria-labelledby", "notes-tab"),
  ].list()
  labels += sections(known).map(it => label(tab_for(it), "aria-selected", "{it == section}"))
  rows: List<List<Card>?> = match section {
    :canisters => Canister.all.map(canister => remembered(canister, known))
    :clues => known.notes.clues().reversed().map(clue => some(clue.missing))
    :rivals | :week => []
  }

  if section == :week { labels += week_table_labels() }
  for at, row in rows {
    if row is some(cards) {
      labels += tip(".page li:nth-child({at + 1}) .tokens", describe(cards))
    }
  }

  labels
}

fn week_table_labels() -> List<Label> {
  var labels = [
    label(".week-table", "aria-label", "The week's table"),
    label(".week-table table", "aria-label", "The week's table"),
    label(".week-table table", "aria-busy", "false"),
    label(".week-table table", "aria-rowcount", "6"),
    label("thead tr", "aria-rowindex", "1"),
  ].list()
  for at, heading in week_columns {
    labels.push(label("thead th:nth-child({at + 1})", "aria-label", heading))
  }

  for row in 1..=5 {
    labels.push(label("tbody tr:nth-child({row})", "aria-rowindex", "{row + 1}"))
  }

  labels
}
