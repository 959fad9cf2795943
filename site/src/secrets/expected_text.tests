// The text that the page should show, part by part, from its top to its bottom. This is a model of
// the views, so it spells their words again and mustn't be merged with them.
import test_tabs { BrowserTab, css }
import ../rules/merits { points_in, ranks }
import ../rules/network { Clerk, travel_time }
import ../rules/notebook { leanings }
import ../rules/parcels { Card, Kind, count_of, kind_of }
import ../rules/scoring { Pile, score, strays }
import ../rules/turns { Canister, loops_left }
import ../rules/week { Week }
import ../testing/reading { shown }
import ../views/notes
import ../views/words { signed }
import ./known { Known, Section, ledge, most_left, points_for, remembered, wins_seal }

pub fn check_text(tab: BrowserTab, section: Section, known: Known) {
  check_frame(tab, known)
  check_map(tab, known)
  expect_texts(tab, ".tray", [tray(known)])
  check_shelf(tab, known)
  rows = check_notebook(tab, section, known)
  check_pictured_kinds(tab, rows, known)
}

pub fn without_spaces(text: Str) -> Text { text.words().list().join("") }

pub fn expect_texts(tab: BrowserTab, selector: Str, expected: [Text]) {
  expect tab.texts(css(selector)).map(text => without_spaces(text))
    == expected.map(text => without_spaces(text))
}

// The frame: the title, the toolbar, and the panels' headings and advice.

// The words that are the same in every game, in the page's order.
const fixed_text = """
  Draft by Pneumatic Tube Rules New game New week Your shelf
  Your best three sets score, and any other parcel costs 1.
  The first clerk with 3 of a kind wins its seal, worth 5.
  Your notebook Canisters Clues Rivals
  """

fn check_frame(tab: BrowserTab, known: Known) {
  (name, last_tab) = match known.week {
    some(week) => ("Week {week.number} · {week.day().title}", "Week")
    none => ("No. {known.office}", "")
  }

  expect text_outside_parts(tab) == without_spaces(fixed_text) + last_tab
  expect_texts(tab, ".share", [name])
}

// The page's text, less the parts that depend on the game. Each of those has a check of its own, so
// no text goes unchecked.
fn text_outside_parts(tab: BrowserTab) -> Text {
  parts = ".share, .pipe, .wall-clock, .desk, .capsule, .tray, .total, .shelf li, .page"
  var rest = without_spaces(shown(tab, "main")), other = ""
  for part in tab.texts(css(parts)) {
    (before, some(after)) = rest.cut_text(without_spaces(part)) else panic("a part isn't shown")
    other.add(before)
    rest = after
  }

  other + rest
}

// The map.

fn check_map(tab: BrowserTab, known: Known) {
  expect tab.texts(css(".pipe")).sorted() == known.network.tubes().map(it => "{it.ticks}").sorted()
  expect_texts(tab, ".wall-clock", ["Tick {known.now}"])
  expect_texts(tab, ".desk", Clerk.all.map(clerk => desk(clerk, known)))
  expect_texts(tab, ".capsule", known.stops.filter_map(stop => "{(try stop).canister.letter}"))
}

fn desk(clerk: Clerk, known: Known) -> Text {
  marks = ledge(clerk, known).map(((_, mark)) => mark).join(" ")
  "{marks} {clerk.title} {known.parcels_held[Int(clerk)].with_noun("parcel", "parcels")}"
}

// The tray.

fn tray(known: Known) -> Text {
  news = words.news(known.notes)
  opening = known.notes.open else return "The tubes are humming {news} {forecast(known)}"
  cards = opening.cards
  var text = "Canister {opening.arrival.canister.letter} is at your desk {news} Keep one parcel"
  for kind in Kind.all {
    card = cards.first_where(it => kind_of(it) == kind) else continue
    text.add(points_for(card, known))
    if wins_seal(kind, known) { text.add("★") }
    text.add(kind.counted(count_of(kind, cards)))
  }

  if cards.size == 1 { return "{text} It's the last one, so it's yours Keep it" }
  text.add("Send the other {cards.size - 1} down a tube")
  for tube in known.network.tubes_from(:you) {
    text.add("{if tube.to == :you { "Loop" } else { tube.to.title }} · {words.ticks(tube.ticks)}")
    text.add(match known.network.quickest_return(tube, cards.size - 1) {
      _ if tube.to == :you =>
        "Untouched · {loops_left(:you, known.notes.loops, known.notes.turns)} left"
      some(way) => "Back in {travel_time(way)} at best"
      none => "Won't come back"
    })
  }

  text
}

fn forecast(known: Known) -> Text {
  coming = known.stops.filter_map(stop => stop).filter(stop => stop.clerk == :you)
  next = coming.sorted_by(stop => stop.tick).first() else return "Nothing is on its way to you yet."
  if next.tick == known.now { return "Canister {next.canister.letter} is in the queue." }
  "Canister {next.canister.letter} reaches you in {words.ticks(next.tick - known.now)}."
}

// The shelf.

fn check_shelf(tab: BrowserTab, known: Known) {
  total = score(known.notes.collection(), known.your_seals.size).total()
  expect_texts(tab, ".shelf .total", [total.with_noun("point", "points")])
  expect shown_shelf_rows(tab) == Kind.all.map(kind => without_spaces(shelf_row(kind, known)))
  for kind in Kind.all {
    expect tab.count(css(".shelf .kind-{kind.name} .name", text: kind.many)) == 1
    expect tab.count(css(".shelf .kind-{kind.name} .crossed"))
      == kind.copies - count_of(kind, known.notes.collection()) - most_left(kind, known)
  }
}

// A style gives each row a capital, which Chromium reads out and the simulated browser doesn't. So
// this undoes it. A target's `text` also matches a name as it's written, which is checked that way.
fn shown_shelf_rows(tab: BrowserTab) -> List<Text> {
  tab.texts(css(".shelf li")).map(row => without_spaces(row[..1].lower_ascii() + row[1..]))
}

fn shelf_row(kind: Kind, known: Known) -> Text {
  yours = known.notes.collection()
  pile = Pile { kind, count: count_of(kind, yours) }
  slots = List.filled_by(kind.copies, held => "{min(kind.first_worth + held, 5)}").join(" ")
  seal = if known.open_seals.has(kind) {
    "★"
  } else if known.your_seals.has(kind) {
    "+5"
  } else {
    "gone"
  }

  points = if strays(yours).has(pile) { signed(-pile.count) } else { "{pile.points()}" }
  most = most_left(kind, known)
  "{kind.many} {if most == 0 { "None left" } else { "Up to {most} more" }} {slots} {seal} {points}"
}

// The notebook.

// Checks a page of the notebook, and returns each row of parcels that it should picture.
fn check_notebook(tab: BrowserTab, section: Section, known: Known) -> List<List<Card>> {
  clues = known.notes.clues().reversed()
  match section {
    :canisters => {
      expect_texts(tab, ".page", [Canister.all.map(it => whereabouts(it, known)).join(" ")])
      Canister.all.filter_map(canister => remembered(canister, known))
    }
    :clues => {
      lines = clues.map(
        clue => "{clue.canister.letter} By tick {clue.tick}, {words.signers(clue.signers)} took"
      )
      advice = "When a canister comes back to you, you'll see what's missing and who signed for it."
      expect_texts(tab, ".page", [if lines.is_empty() { advice } else { lines.join(" ") }])
      clues.map(clue => clue.missing)
    }
    :rivals => {
      rivals = Clerk.all.filter(clerk => clerk != :you)
      expect_texts(tab, ".page", [rivals.map(clerk => rival(clerk, known)).join(" ")])
      []
    }
    :week => {
      expect_texts(tab, ".page", [week_page(known.week else panic("this isn't a week"))])
      []
    }
  }
}

fn whereabouts(canister: Canister, known: Known) -> Text {
  stop = known.stops[Int(canister)] else return "{canister.letter} Empty"
  place = if stop.tick == known.now {
    "With {words.as_object(stop.clerk)}"
  } else {
    "{stop.clerk.title} in {words.ticks(stop.tick - known.now)}"
  }

  inside = known.parcels_inside[Int(canister)]
  holds = match remembered(canister, known) {
    none => "It holds {inside} unseen."
    some(cards) if cards.size == inside => "It holds:"
    some(_) if inside == 1 => "1 of these is left:"
    some(_) => "{inside} of these are left:"
  }

  "{canister.letter} {place} {holds}"
}

fn rival(clerk: Clerk, known: Known) -> Text {
  parcels = known.parcels_held[Int(clerk)].with_noun("parcel", "parcels")
  tubes = known.network.tubes()
    .filter(tube => tube.from == clerk)
    .sorted_by(tube => (tube.to == clerk, tube.ticks))
    .map(tube => "{if tube.to == clerk { "loop" } else { words.as_object(tube.to) }} {tube.ticks}")
  inference = notes.inference(leanings(known.notes.clues(), clerk))
  "{clerk.title} {notes.habit(clerk)} {parcels}. Tubes, in ticks: {tubes.join(", ")}. {inference}"
}

pub const week_columns: List<Text> = [
  "Clerk", "Mon", "Tue", "Wed", "Thu", "Fri", "Merits", "Total", "Loops today",
]

fn week_page(week: Week) -> Text {
  rows = ranks(week.earlier.map(points_in)).map(row => {
    days = row.daily.map(points => words.figure(points)).join(" ") + "–".repeat(5 - row.daily.size)
    loops = week.loops()[Int(row.clerk)]
    "{row.place}. {row.clerk.title} {days} {row.merits} {words.figure(row.total)} {loops}"
  })

  (week_columns + rows).join(" ")
}

// The pictures of parcels, wherever they are.

// Each kind is pictured once on the shelf, and otherwise only where you've seen or inferred it.
fn check_pictured_kinds(tab: BrowserTab, notebook_rows: [List<Card>], known: Known) {
  for kind in Kind.all {
    chips = Clerk.all.count(clerk => ledge(clerk, known).any(((it, _)) => it == kind))
    in_hand = known.notes.open is some(opening) and count_of(kind, opening.cards) > 0
    in_notebook = notebook_rows.sum(cards => count_of(kind, cards))
    expect tab.count(css(".kind-{kind.name}")) == 2 + chips + Int(in_hand) + in_notebook
  }
}
