// A game's results, its replay and what its chart draws.
import test_tabs { css, wait }
import ./rules/network { Clerk }
import ./rules/parcels { Kind, kind_of }
import ./testing/opening { open_office, open_saved }
import ./testing/playing { play_greedily }
import ./testing/reading { final_scores, lit, shown }
import ./testing/saves { drawn_game }
import ./testing/score_model { plain_score }
import ./testing/walkthrough { after_moves, play }

with test_tabs

test "the game ends with everyone's score, best first" {
  set_time_limit(120s)
  tab = after_moves(9)
  expect shown(tab, ".results h2") == "Mabel wins with 42 points"
  expect [1, 2, 3, 4, 5].map(row => shown(tab, "tbody tr:nth-child({row}) > *")) == [
    "1. Mabel | 38 | 5 | −1 | 42",
    "2. Otto | 35 | 5 | −1 | 39",
    "3. You | 26 | 10 | 0 | 36",
    "4. Pip | 28 | 5 | 0 | 33",
    "5. Wren | 26 | 5 | 0 | 31",
  ]
}

test "the chart has every parcel in its taker's row, and stars the seals" {
  set_time_limit(120s)
  tab = after_moves(9)
  expect Clerk.all.map(clerk => tab.count(css(".pick.clerk-{clerk.name}"))) == [9, 9, 13, 8, 11]
  expect tab.count(css(".pick.clerk-mabel.kind-gem")) == 5
  expect tab.count(css(".star")) == 6 and tab.count(css(".pick.clerk-wren.kind-book .star")) == 1
  expect tab.texts(css(".tick"))[..5] == ["0", "1", "3", "4", "5"]

  // Pip's third clock was the eighth turn, from canister E, which Otto had opened on the fifth.
  tab.click(css(".pick.clerk-pip:has(.star)"))
  expect shown(tab, ".caption h3, .caption p")
    == "Turn 8 of 50 | Pip kept a clock from E, and sent the rest to Mabel."
  expect tab.attribute(css(".pick.current"), "transform") == "translate(237 48)"
  expect tab.attribute(css(".followed"), "points")?.starts_with("168,132 237,48 306,76") == true
}

test "the replay can be stepped and scrubbed, and shows the desks as they were" {
  set_time_limit(120s)
  tab = after_moves(9)
  expect shown(tab, ".desk.clerk-mabel .chip-on-desk") == "4 | 3 | 1 | 5"
  expect tab.is_disabled("Next turn") and tab.count(css(".capsule")) == 0
  tab.type("Turn", "6")
  expect shown(tab, ".wall-clock, .desk.clerk-pip .kind-clock") == "Tick 1 | 2"
  expect tab.attribute(css(".caption .tokens"), "aria-label")
    == "2 letters, 2 tea tins, 3 books and 1 clock"
  tab.click("Previous turn")
  expect shown(tab, ".wall-clock, .desk.clerk-pip .kind-clock") == "Tick 0 | 1"
  tab.type("Turn", "0")
  expect tab.is_disabled("Previous turn")
  expect shown(tab, ".results h2") == "Mabel wins with 42 points"
}

test "the replay plays from the start, stops for a pause or a scrub, and runs to the end" {
  set_time_limit(120s)
  tab = after_moves(9)
  tab.click("Watch")
  wait(2500ms)
  tab.click("Pause")
  wait(10s)
  expect shown(tab, ".caption h3") == "Turn 3 of 50"
  tab.click("Watch")
  tab.type("Turn", "45")
  wait(10s)
  expect shown(tab, ".caption h3") == "Turn 45 of 50"
  tab.click("Watch")
  wait(30s)
  expect shown(tab, ".play, .caption p") == "Watch | Wren kept a book from D, which emptied it."
}

test "the scores, the chart and the replay of drawn games all match the record" {
  set_time_limit(120s)
  seed = each(0..4)
  saved = drawn_game(seed)
  record = saved.restore().game.turns
  tab = open_saved(saved)
  totals = Clerk.all.map(clerk => plain_score(clerk, record))
  rows = Clerk.all.sorted_by(clerk => -totals[Int(clerk)]).map(clerk => {
    total = totals[Int(clerk)]
    "{1 + totals.count(other => other > total)}. {clerk.title} {total}"
  })

  expect final_scores(tab) == rows.join(", ")

  for at, turn in record {
    // Each turn has a column of the chart, and each clerk a row.
    spot = "translate({76 + at * 23} {20 + Int(turn.clerk()) * 28})"
    expect tab.count(css(".pick.kind-{kind_of(turn.kept).name}[transform='{spot}']")) == 1
  }

  count = 7 + 13 * seed
  tab.type("Turn", "{count}")
  for clerk in Clerk.all {
    for kind in Kind.all {
      held = record[..count].count(turn => turn.clerk() == clerk and kind_of(turn.kept) == kind)
      expect shown(tab, ".desk.clerk-{clerk.name} .kind-{kind.name}")
        == if held == 0 { "" } else { "{held}" }
    }
  }
}

test "the replay lights the tube that a turn used, and shows what was passed over" {
  set_time_limit(120s)
  tab = open_office(7)
  play_greedily(tab)
  expect shown(tab, ".caption h3") == "Turn 50 of 50"
  expect lit(tab) == "" and not tab.has_text(css(".caption"), "Passed over")

  tab.type("Turn", "25")
  expect lit(tab) == "You → Pip: 1 tick" and tab.has_text(css(".caption"), "Passed over")
  expect tab.attribute(css(".caption .tokens"), "aria-label") == "2 tea tins and 3 plants"
  tab.type("Turn", "1")
  expect lit(tab) == "You → You: 8 ticks"
  tab.type("Turn", "0")
  expect lit(tab) == "" and shown(tab, ".caption p") == "Each clerk is dealt a canister."
}
