// Until a game ends, all that the page shows has to follow from what you're allowed to know. So
// these tests work out the whole page from just that, at every step of a game. Anything that's
// added to the page makes them fail, until it's added to their model in secrets/ too:
//
// - known.tests has what you may know.
// - expected_text.tests has the text. Words that never change go in its `fixed_text`.
// - expected_labels.tests has the tooltips and the labels, which labels.tests looks for.
// - overlays.tests has the dialogs, the toasts and the notices.
import test_tabs { BrowserTab, becomes_true, css, role, wait }
import ./rules/network { Clerk }
import ./rules/office { advance, is_your_turn }
import ./rules/parcels { Kind }
import ./rules/saved { SavedGame }
import ./rules/sitting { Sitting }
import ./rules/standings { sealing_turn }
import ./secrets/expected_labels { check_labels }
import ./secrets/expected_text { check_text, expect_texts, without_spaces }
import ./secrets/known { Known, Section, known_of, sections, tab_for }
import ./secrets/overlays { Overlay, open_overlay }
import ./testing/opening { open_saved }
import ./testing/playing { make_move }
import ./testing/reading { shown }
import ./testing/saves { cut_to, drawn_game, greedy_save, office_seven_after }
import ./views/parcel { describe }

with test_tabs

test "at every step of drawn games, the page shows just what you may know" {
  set_time_limit(5m)
  check_every_step(drawn_game(each(0..4)))
}

test "at every step of a week's day, the page shows just what you may know" {
  set_time_limit(5m)
  check_every_step(greedy_save(16, :tuesday))
}

fn check_every_step(whole: SavedGame) {
  unstarted = cut_to(whole, 0)
  tab = open_saved(unstarted)
  start = unstarted.restore()
  var game = start.game, step = 0
  while not game.is_over() {
    known = known_of(Sitting { ..start, game })
    wait_until_shown(tab, known)
    section = sections(known)[step % sections(known).size]
    tab.click(css(tab_for(section)))
    check_text(tab, section, known)
    check_labels(tab, section, known)

    if is_your_turn(game) {
      move = whole.moves[known.notes.turns.size]
      make_move(tab, move)
      game.play(move)
    } else {
      advance(edit game)
    }

    step += 1
  }
}

fn wait_until_shown(tab: BrowserTab, known: Known) {
  held = known.parcels_held.map(count => count.with_noun("parcel", "parcels")).join(" | ")
  expect becomes_true(
    2s,
    () => shown(tab, ".wall-clock, .desk .held") == "Tick {known.now} | {held}",
  )
}

test "no tooltip or label tells what's in an unopened canister, a rival's kinds or who won a seal" {
  saved = office_seven_after(2)
  game = saved.restore().game
  known = known_of(saved.restore())
  expect known.notes.last_seen_in(:d) is none and known.notes.last_seen_in(:e) is none
  expect describe(game.cards_at(:held_by(:pip))) == "2 books and 4 clocks"
  expect sealing_turn(:letter, game.turns)?.clerk() == :mabel

  tab = open_saved(saved)
  for section in sections(known) {
    tab.click(css(tab_for(section)))
    check_text(tab, section, known)
    check_labels(tab, section, known)

    // Nothing is hidden, to be shown by a style, but for the pipes' tooltips.
    expect tab.count(css("body :not(title)")) == tab.texts(css("body :not(title)")).size
  }

  tab.hover(css(".shelf .kind-letter .seal"))
  expect becomes_true(1s, () => tab.texts(role(:tooltip)) == ["A rival won this seal"])
}

test "a dialog, a toast, a notice or a picked parcel tells no more" {
  set_time_limit(120s)

  // The second of these turns is a last parcel.
  saved = office_seven_after(each(2, 7))
  known = known_of(saved.restore())
  tab = open_saved(saved)
  overlay = each(Overlay.all)
  picked: Kind? = if overlay == :refused { none } else { :tea }
  if picked is some(kind) { tab.click("Keep a {kind.one}") }
  (text, over) = open_overlay(tab, overlay, known)
  expect_texts(tab, "dialog, .toast, .notice", [text])
  check_labels(tab, :canisters, known, picked: picked, over: over)
}

// A selector for each of the smallest parts of `place`. A drawing is one part.
fn parts_of(tab: BrowserTab, place: Str) -> List<Text> {
  // A data table marks its top with an empty element. That has no height, so can't be pointed at.
  if tab.count(css("{place}.table-top:empty")) > 0 { return [] }
  children = tab.count(css("{place}:not(svg) > *"))
  if children == 0 { return ["{place}"] }
  List.filled_by(children, at => "{place} > :nth-child({at + 1})").flat_map(it => parts_of(tab, it))
}

test "pointing at any part of the page shows no more than its tooltip" {
  set_time_limit(5m)
  section = each(Section.all)
  tab = open_saved(
    if section == :week { greedy_save(5, :tuesday, moves: 2) } else { office_seven_after(2) }
  )
  tab.click(css(tab_for(section)))
  before = without_spaces(shown(tab, "main"))
  desks = Clerk.all.map(clerk => ".desk.clerk-{clerk.name}")
  parts = if section == :canisters {
    parts_of(tab, "main > header") + parts_of(tab, ".office") + desks
  } else {
    parts_of(tab, ".page")
  }

  for part in parts {
    tab.hover(css(part))
    wait(1s)
    expect without_spaces(shown(tab, "main"))
      == before + without_spaces(tab.texts(role(:tooltip)).join(""))
  }
}
