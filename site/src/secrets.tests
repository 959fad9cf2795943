// Until a game ends, all that the page shows has to follow from what you're allowed to know. So
// these tests work out the whole page from just that, at every step of a game.
import test_tabs { BrowserTab, becomes_true, css, open_tab, role, wait }
import ./labels { Label, expect_labels, label, tip }
import ./rules/merits { points_in, ranks }
import ./rules/network { Clerk, Network, travel_time }
import ./rules/notebook { Notebook, leanings }
import ./rules/office { advance, is_your_turn }
import ./rules/parcels { Card, Kind, count_of, kind_of }
import ./rules/saved { SavedGame }
import ./rules/scoring { Pile, gain, score, strays }
import ./rules/sitting { Sitting }
import ./rules/standings { sealing_turn, seals_of }
import ./rules/turns { Arrival, Canister, Move, loops_left }
import ./rules/week { Week }
import ./testing/opening { open_saved, store_save }
import ./testing/playing { make_move, send }
import ./testing/reading { shown }
import ./testing/saves { cut_to, drawn_game, greedy_save, office_seven_after }
import ./views/notes
import ./views/parcel { describe }
import ./views/words { signed }

with test_tabs

// Your notebook, what anyone can see by watching the office, and a week's earlier days.
data Known {
  office: Int,
  week: Week?,
  notes: Notebook,
  network: Network,
  now: Int,
  stops: List<Arrival?>,
  parcels_inside: List<Int>,
  parcels_held: List<Int>,
  your_seals: List<Kind>,
  open_seals: List<Kind>,
}

fn known_of(sitting: Sitting) -> Known {
  game = sitting.game
  Known {
    office: sitting.office,
    week: sitting.week,
    notes: Notebook(:you, game),
    network: game.network,
    now: game.now,
    stops: Canister.all.map(canister => game.next_stop(canister)),
    parcels_inside: Canister.all.map(canister => game.cards_at(:inside(canister)).size),
    parcels_held: Clerk.all.map(clerk => game.cards_at(:held_by(clerk)).size),
    your_seals: seals_of(:you, game.turns),
    open_seals: Kind.all.filter(kind => sealing_turn(kind, game.turns) is none),
  }
}

fn without_spaces(text: Str) -> Text { text.words().list().join("") }

fn expect_texts(tab: BrowserTab, selector: Str, expected: [Text]) {
  expect tab.texts(css(selector)).map(text => without_spaces(text))
    == expected.map(text => without_spaces(text))
}

// The kinds on a clerk's ledge, and the mark on each.
fn ledge(clerk: Clerk, known: Known) -> List<(Kind, Text)> {
  if clerk == :you {
    yours = known.notes.collection()
    return Kind.all
      .filter(kind => count_of(kind, yours) > 0)
      .map(kind => (kind, "{count_of(kind, yours)}"))
  }

  leanings(known.notes.clues(), clerk)
    .map(it => (it.kind, if it.certain > 0 { "{it.certain}" } else { "?" }))
}

fn desk(clerk: Clerk, known: Known) -> Text {
  marks = ledge(clerk, known).map(((_, mark)) => mark).join(" ")
  "{marks} {clerk.title} {known.parcels_held[Int(clerk)].with_noun("parcel", "parcels")}"
}

fn wins_seal(kind: Kind, known: Known) -> Bool {
  count_of(kind, known.notes.collection()) == 2 and known.open_seals.has(kind)
}

fn points_for(card: Card, known: Known) -> Text {
  seal = if wins_seal(kind_of(card), known) { 5 } else { 0 }
  signed(gain(known.notes.collection(), card) + seal)
}

fn tray(known: Known) -> Text {
  news = words.news(known.notes)
  opening = known.notes.open else return "The tubes are humming {news} {forecast(known)}"
  cards = opening.cards
  var text = "Canister {opening.arrival.canister.letter} is at your desk {news} Keep one parcel"
  for kind in Kind.all {
    card = cards.first_where(it => kind_of(it) == kind) else continue
    text.add(points_for(card, known))
    if wins_seal(kind, known) { text.add("★") }
    text.add(kind.counted(count_of(kind, cards)))
  }

  if cards.size == 1 { return "{text} It's the last one, so it's yours Keep it" }
  text.add("Send the other {cards.size - 1} down a tube")
  for tube in known.network.tubes_from(:you) {
    text.add("{if tube.to == :you { "Loop" } else { tube.to.title }} · {words.ticks(tube.ticks)}")
    text.add(match known.network.quickest_return(tube, cards.size - 1) {
      _ if tube.to == :you =>
        "Untouched · {loops_left(:you, known.notes.loops, known.notes.turns)} left"
      some(way) => "Back in {travel_time(way)} at best"
      none => "Won't come back"
    })
  }

  text
}

fn forecast(known: Known) -> Text {
  coming = known.stops.filter_map(stop => stop).filter(stop => stop.clerk == :you)
  next = coming.sorted_by(stop => stop.tick).first() else return "Nothing is on its way to you yet."
  if next.tick == known.now { return "Canister {next.canister.letter} is in the queue." }
  "Canister {next.canister.letter} reaches you in {words.ticks(next.tick - known.now)}."
}

// The most of a kind that could be left, counted parcel by parcel.
fn most_left(kind: Kind, known: Known) -> Int {
  var openings = known.notes.turns.map(turn => turn.opening)
  if known.notes.open is some(opening) { openings.push(opening) }
  var unseen = kind.copies, most = 0
  for canister in Canister.all {
    first = openings.first_where(it => it.arrival.canister == canister) else continue
    unseen -= count_of(kind, first.cards)
  }

  for canister in Canister.all {
    seen = remembered(canister, known)
    for parcel in 0..known.parcels_inside[Int(canister)] {
      if seen is some(cards) {
        if parcel < count_of(kind, cards) { most += 1 }
      } else if unseen > 0 {
        unseen -= 1
        most += 1
      }
    }
  }

  if known.open_seals.has(kind) or known.your_seals.has(kind) { return most }
  min(most, kind.copies - 3 - count_of(kind, known.notes.collection()))
}

fn shelf_row(kind: Kind, known: Known) -> Text {
  yours = known.notes.collection()
  pile = Pile { kind, count: count_of(kind, yours) }
  slots = List.filled_by(kind.copies, held => "{min(kind.first_worth + held, 5)}").join(" ")
  seal = if known.open_seals.has(kind) {
    "★"
  } else if known.your_seals.has(kind) {
    "+5"
  } else {
    "gone"
  }

  points = if strays(yours).has(pile) { signed(-pile.count) } else { "{pile.points()}" }
  most = most_left(kind, known)
  "{kind.many} {if most == 0 { "None left" } else { "Up to {most} more" }} {slots} {seal} {points}"
}

// What you last saw in a canister that still has something in it.
fn remembered(canister: Canister, known: Known) -> List<Card>? {
  if known.parcels_inside[Int(canister)] == 0 { return none }
  if known.notes.open is some(opening) and opening.arrival.canister == canister {
    return opening.cards
  }

  turn = try known.notes.turns.filter(it => it.canister() == canister).last()
  turn.opening.cards.filter(card => card != turn.kept)
}

fn whereabouts(canister: Canister, known: Known) -> Text {
  stop = known.stops[Int(canister)] else return "{canister.letter} Empty"
  place = if stop.tick == known.now {
    "With {words.as_object(stop.clerk)}"
  } else {
    "{stop.clerk.title} in {words.ticks(stop.tick - known.now)}"
  }

  inside = known.parcels_inside[Int(canister)]
  holds = match remembered(canister, known) {
    none => "It holds {inside} unseen."
    some(cards) if cards.size == inside => "It holds:"
    some(_) if inside == 1 => "1 of these is left:"
    some(_) => "{inside} of these are left:"
  }

  "{canister.letter} {place} {holds}"
}

fn rival(clerk: Clerk, known: Known) -> Text {
  parcels = known.parcels_held[Int(clerk)].with_noun("parcel", "parcels")
  tubes = known.network.tubes()
    .filter(tube => tube.from == clerk)
    .sorted_by(tube => (tube.to == clerk, tube.ticks))
    .map(tube => "{if tube.to == clerk { "loop" } else { words.as_object(tube.to) }} {tube.ticks}")
  inference = notes.inference(leanings(known.notes.clues(), clerk))
  "{clerk.title} {notes.habit(clerk)} {parcels}. Tubes, in ticks: {tubes.join(", ")}. {inference}"
}

const week_columns: List<Text> = [
  "Clerk", "Mon", "Tue", "Wed", "Thu", "Fri", "Merits", "Total", "Loops today",
]

fn week_page(week: Week) -> Text {
  rows = ranks(week.earlier.map(points_in)).map(row => {
    days = row.daily.map(points => words.figure(points)).join(" ") + "–".repeat(5 - row.daily.size)
    loops = week.loops()[Int(row.clerk)]
    "{row.place}. {row.clerk.title} {days} {row.merits} {words.figure(row.total)} {loops}"
  })

  (week_columns + rows).join(" ")
}

type Section = canisters | clues | rivals | week

fn sections(known: Known) -> List<Section> {
  Section.all.filter(section => section != :week or known.week is not none)
}

fn tab_for(section: Section) -> Text { "[role=tab]:nth-child({Int(section) + 1})" }

// Checks a page of the notebook, and returns each row of parcels that it should picture.
fn check_notebook(tab: BrowserTab, section: Section, known: Known) -> List<List<Card>> {
  clues = known.notes.clues().reversed()
  match section {
    :canisters => {
      expect_texts(tab, ".page", [Canister.all.map(it => whereabouts(it, known)).join(" ")])
      Canister.all.filter_map(canister => remembered(canister, known))
    }
    :clues => {
      lines = clues.map(
        clue => "{clue.canister.letter} By tick {clue.tick}, {words.signers(clue.signers)} took"
      )
      advice = "When a canister comes back to you, you'll see what's missing and who signed for it."
      expect_texts(tab, ".page", [if lines.is_empty() { advice } else { lines.join(" ") }])
      clues.map(clue => clue.missing)
    }
    :rivals => {
      rivals = Clerk.all.filter(clerk => clerk != :you)
      expect_texts(tab, ".page", [rivals.map(clerk => rival(clerk, known)).join(" ")])
      []
    }
    :week => {
      expect_texts(tab, ".page", [week_page(known.week else panic("this isn't a week"))])
      []
    }
  }
}

const unchanging = """
  Draft by Pneumatic Tube Rules New game New week Your shelf
  Your best three sets score, and any other parcel costs 1.
  The first clerk with 3 of a kind wins its seal, worth 5.
  Your notebook Canisters Clues Rivals
  """

// The page's text, less the parts that depend on the game.
fn other_text(tab: BrowserTab) -> Text {
  parts = ".share, .pipe, .wall-clock, .desk, .capsule, .tray, .total, .shelf li, .page"
  var rest = without_spaces(shown(tab, "main")), other = ""
  for part in tab.texts(css(parts)) {
    (before, some(after)) = rest.cut_text(without_spaces(part)) else panic("a part isn't shown")
    other.add(before)
    rest = after
  }

  other + rest
}

// A style gives each row a capital, which Chromium reads out and the simulated browser doesn't. So
// this undoes it. A target's `text` also matches a name as it's written, which is checked that way.
fn shelf_rows(tab: BrowserTab) -> List<Text> {
  tab.texts(css(".shelf li")).map(row => without_spaces(row[..1].lower_ascii() + row[1..]))
}

fn check_page(tab: BrowserTab, section: Section, known: Known) {
  total = score(known.notes.collection(), known.your_seals.size).total()
  (name, last_tab) = match known.week {
    some(week) => ("Week {week.number} · {week.day().title}", "Week")
    none => ("No. {known.office}", "")
  }

  expect other_text(tab) == without_spaces(unchanging) + last_tab
  expect_texts(tab, ".share, .wall-clock", [name, "Tick {known.now}"])
  expect tab.texts(css(".pipe")).sorted() == known.network.tubes().map(it => "{it.ticks}").sorted()
  expect_texts(tab, ".desk", Clerk.all.map(clerk => desk(clerk, known)))
  expect_texts(tab, ".capsule", known.stops.filter_map(stop => "{(try stop).canister.letter}"))
  expect_texts(tab, ".tray", [tray(known)])
  expect_texts(tab, ".shelf .total", [total.with_noun("point", "points")])
  expect shelf_rows(tab) == Kind.all.map(kind => without_spaces(shelf_row(kind, known)))
  for kind in Kind.all {
    expect tab.count(css(".shelf .kind-{kind.name} .name", text: kind.many)) == 1
    expect tab.count(css(".shelf .kind-{kind.name} .crossed"))
      == kind.copies - count_of(kind, known.notes.collection()) - most_left(kind, known)
  }

  rows = check_notebook(tab, section, known)

  // Each kind is pictured once on the shelf, and otherwise only where you've seen or inferred it.
  for kind in Kind.all {
    chips = Clerk.all.count(clerk => ledge(clerk, known).any(((it, _)) => it == kind))
    in_hand = known.notes.open is some(opening) and count_of(kind, opening.cards) > 0
    in_notebook = rows.sum(cards => count_of(kind, cards))
    expect tab.count(css(".kind-{kind.name}")) == 2 + chips + Int(in_hand) + in_notebook
  }
}

fn tray_labels(known: Known, picked: Kind?) -> List<Label> {
  var labels = [label(".tray", "aria-label", "Your tray")].list()
  opening = known.notes.open else return labels
  for kind in Kind.all {
    card = opening.cards.first_where(it => kind_of(it) == kind) else continue
    (stack, count) = (".parcel.kind-{kind.name}", count_of(kind, opening.cards))
    labels += [
      label(stack, "aria-label", "Keep a {kind.one}"),
      label(stack, "aria-description", "{points_for(card, known)} points. There are {count} here."),
      label(stack, "aria-pressed", "{picked == kind}"),
    ]
    if wins_seal(kind, known) {
      labels.push(label("{stack} .seal", "data-tip", "This wins the seal"))
    }
  }

  labels
}

fn shelf_labels(known: Known) -> List<Label> {
  var labels = [label(".shelf", "aria-label", "Your shelf")].list()
  for kind in Kind.all {
    (row, count) = (".shelf .kind-{kind.name}", count_of(kind, known.notes.collection()))
    labels.push(label("{row} .slots", "aria-label", "{count} of {kind.copies}"))
    labels += tip(
      "{row} .seal",
      if known.open_seals.has(kind) {
        "This seal is still to be won"
      } else if known.your_seals.has(kind) {
        "You won this seal"
      } else {
        "A rival won this seal"
      },
    )
  }

  labels
}

fn week_table_labels() -> List<Label> {
  var labels = [
    label(".week-table", "aria-label", "The week's table"),
    label(".week-table table", "aria-label", "The week's table"),
    label(".week-table table", "aria-busy", "false"),
    label(".week-table table", "aria-rowcount", "6"),
    label("thead tr", "aria-rowindex", "1"),
  ].list()
  for at, heading in week_columns {
    labels.push(label("thead th:nth-child({at + 1})", "aria-label", heading))
  }

  for row in 1..=5 {
    labels.push(label("tbody tr:nth-child({row})", "aria-rowindex", "{row + 1}"))
  }

  labels
}

fn notebook_labels(section: Section, known: Known) -> List<Label> {
  var labels = [
    label(".under", "aria-label", "Your notebook"),
    label("[role=tablist]", "aria-label", "Notebook"),
    label(".page", "aria-labelledby", "notes-tab"),
  ].list()
  labels += sections(known).map(it => label(tab_for(it), "aria-selected", "{it == section}"))
  rows: List<List<Card>?> = match section {
    :canisters => Canister.all.map(canister => remembered(canister, known))
    :clues => known.notes.clues().reversed().map(clue => some(clue.missing))
    :rivals | :week => []
  }

  if section == :week { labels += week_table_labels() }
  for at, row in rows {
    if row is some(cards) {
      labels += tip(".page li:nth-child({at + 1}) .tokens", describe(cards))
    }
  }

  labels
}

fn frame_labels(known: Known) -> List<Label> {
  linked = if known.week is none { "office" } else { "week" }
  (speed, sound) = (".toolbar > :nth-child(2)", ".toolbar > :nth-child(3)")
  tip(speed, "Triple speed") + tip(sound, "Sound") + [
    label(speed, "aria-pressed", "false"),
    label(sound, "aria-pressed", "false"),
    label(".share", "data-tip", "Copy a link to this {linked}"),
    label(".office-map", "aria-label", "A map of the five desks and the tubes between them"),
    label(".toasts", "aria-label", "Notifications"),
  ]
}

// `over` has the labels of a dialog or a toast that's over the page.
fn check_labels(
  tab: BrowserTab,
  section: Section,
  known: Known,
  picked: Kind? = none,
  over: [Label] = [],
) {
  panels = tray_labels(known, picked) + shelf_labels(known) + notebook_labels(section, known)
  expect_labels(tab, frame_labels(known) + panels + over.list())
  expect tab.title() == "Draft by Pneumatic Tube"

  // In a drawing, tooltips and descriptions are elements, and only the pipes have any.
  tubes = known.network.tubes()
  expect tab.count(css("title, desc")) == tubes.size
  for tube in tubes {
    expect tab.name_of(css(".pipe.clerk-{tube.from.name}.lane-{tube.lane.name}"))
      == "{tube.from.title} → {tube.to.title}: {words.ticks(tube.ticks)}"
  }
}

fn wait_until_shown(tab: BrowserTab, known: Known) {
  held = known.parcels_held.map(count => count.with_noun("parcel", "parcels")).join(" | ")
  expect becomes_true(
    2s,
    () => shown(tab, ".wall-clock, .desk .held") == "Tick {known.now} | {held}",
  )
}

test "at every step of drawn games, the page shows just what you may know" {
  set_time_limit(5m)
  check_every_step(drawn_game(each(0..4)))
}

test "at every step of a week's day, the page shows just what you may know" {
  set_time_limit(5m)
  check_every_step(greedy_save(16, :tuesday))
}

fn check_every_step(whole: SavedGame) {
  unstarted = cut_to(whole, 0)
  tab = open_saved(unstarted)
  start = unstarted.restore()
  var game = start.game, step = 0
  while not game.is_over() {
    known = known_of(Sitting { ..start, game: game })
    wait_until_shown(tab, known)
    section = sections(known)[step % sections(known).size]
    tab.click(css(tab_for(section)))
    check_page(tab, section, known)
    check_labels(tab, section, known)

    if is_your_turn(game) {
      move = whole.moves[known.notes.turns.size]
      make_move(tab, move)
      game.play(move)
    } else {
      advance(edit game)
    }

    step += 1
  }
}

test "no tooltip or label tells what's in an unopened canister, a rival's kinds or who won a seal" {
  saved = office_seven_after(2)
  game = saved.restore().game
  known = known_of(saved.restore())
  expect known.notes.last_seen_in(:d) is none and known.notes.last_seen_in(:e) is none
  expect describe(game.cards_at(:held_by(:pip))) == "2 books and 4 clocks"
  expect sealing_turn(:letter, game.turns)?.clerk() == :mabel

  tab = open_saved(saved)
  for section in sections(known) {
    tab.click(css(tab_for(section)))
    check_page(tab, section, known)
    check_labels(tab, section, known)

    // Nothing is hidden, to be shown by a style, but for the pipes' tooltips.
    expect tab.count(css("body :not(title)")) == tab.texts(css("body :not(title)")).size
  }

  tab.hover(css(".shelf .kind-letter .seal"))
  expect becomes_true(1s, () => tab.texts(role(:tooltip)) == ["A rival won this seal"])
}

type Overlay = rules | leaving | replacing | copied | refused

test "a dialog, a toast, a notice or a picked parcel tells no more" {
  set_time_limit(120s)

  // The second of these turns is a last parcel.
  saved = office_seven_after(each(2, 7))
  known = known_of(saved.restore())
  tab = open_saved(saved)
  overlay = each(Overlay.all)
  picked: Kind? = if overlay == :refused { none } else { :tea }
  if picked is some(kind) { tab.click("Keep a {kind.one}") }
  (text, over) = raise(tab, overlay, known)
  expect_texts(tab, "dialog, .toast, .notice", [text])
  check_labels(tab, :canisters, known, picked: picked, over: over)
}

// Returns what it should say, and its labels.
fn raise(tab: BrowserTab, overlay: Overlay, known: Known) -> (Text, List<Label>) {
  match overlay {
    :rules => {
      // What's the same in another office can't be about this one's deal.
      other = open_tab("/?office=1", browser: "other")
      for reader in [tab, other] {
        reader.click("Rules")
        reader.click(css("summary"))
      }

      (shown(other, "dialog"), [label("dialog", "aria-label", "How to play")])
    }
    :leaving => {
      tab.click("New game")
      (
        "Leave this game unfinished? Keep playing Leave it",
        [label("dialog", "aria-labelledby", "confirm-title")],
      )
    }
    :replacing => {
      other_game = SavedGame { office: 1, moves: [Move { keep: :letter, lane: :short }] }
      store_save(tab, other_game)
      tab.click("New game")
      tab.click("Leave it")
      (
        "Replace your unfinished game in office 1? Only one game can be saved. Go to that game Keep that game Replace it",
        [
          label("dialog", "aria-labelledby", "question-title"),
          label("dialog", "aria-describedby", "question-detail"),
          label("dialog .primary", "aria-disabled", "true"),
        ],
      )
    }
    :copied => {
      tab.click("No. 7")
      ("Link copied. It gives a friend the same tubes and the same deal. ×", toast_labels(tab))
    }
    :refused => {
      tab.press("1")
      reason = if known.notes.open?.cards.size == 1 {
        "That's the last parcel, so there's nothing to send."
      } else {
        "Pick a parcel to keep first."
      }

      (reason, [])
    }
  }
}

// A toast's button is described by the toast's own text, which has an id of the widget's choosing.
fn toast_labels(tab: BrowserTab) -> List<Label> {
  id = tab.attribute(css(".toast [id]"), "id") else panic("the toast's text has no id")
  [label(".toast button", "aria-label", "Dismiss"), label(".toast button", "aria-describedby", id)]
}

// A selector for each of the smallest parts of `place`. A drawing is one part.
fn parts_of(tab: BrowserTab, place: Str) -> List<Text> {
  // A data table marks its top with an empty element. That has no height, so can't be pointed at.
  if tab.count(css("{place}.table-top:empty")) > 0 { return [] }
  children = tab.count(css("{place}:not(svg) > *"))
  if children == 0 { return ["{place}"] }
  List.filled_by(children, at => "{place} > :nth-child({at + 1})").flat_map(it => parts_of(tab, it))
}

test "pointing at any part of the page shows no more than its tooltip" {
  set_time_limit(5m)
  section = each(Section.all)
  tab = open_saved(
    if section == :week { greedy_save(5, :tuesday, moves: 2) } else { office_seven_after(2) }
  )
  tab.click(css(tab_for(section)))
  before = without_spaces(shown(tab, "main"))
  desks = Clerk.all.map(clerk => ".desk.clerk-{clerk.name}")
  parts = if section == :canisters {
    parts_of(tab, "main > header") + parts_of(tab, ".office") + desks
  } else {
    parts_of(tab, ".page")
  }

  for part in parts {
    tab.hover(css(part))
    wait(1s)
    expect without_spaces(shown(tab, "main"))
      == before + without_spaces(tab.texts(role(:tooltip)).join(""))
  }
}
