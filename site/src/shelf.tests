// Your shelf's points, seals, figures and boxes.
import test_tabs { BrowserTab, css }
import ./rules/parcels { Kind }
import ./testing/opening { open_office, open_week }
import ./testing/playing { play_greedily, send, wait_for_turn }
import ./testing/reading { final_scores, shown }
import ./testing/walkthrough { after_moves }

with test_tabs

test "the shelf starts empty, with every seal to be won" {
  tab = open_office(1)
  expect shown(tab, ".shelf .total") == "0 points"
  expect shown(tab, ".shelf .kind-book .slot") == "2 | 3 | 4 | 5 | 5 | 5 | 5 | 5"
  expect tab.count(css(".slot.filled")) == 0 and tab.count(css(".seal-open")) == 6
}

test "the shelf adds up your sets and your seal, and shows that Pip's seal has gone" {
  tab = after_moves(5)
  expect shown(tab, ".slot.filled") == "1 | 2 | 3 | 4 | 1"
  expect shown(tab, ".shelf .points") == "10 | 1 | 0 | 0 | 0 | 0"
  expect shown(tab, ".shelf .seal") == "+5 | ★ | ★ | ★ | gone | ★"
  expect shown(tab, ".shelf .total") == "16 points"
}

test "a fourth kind makes the weakest set a stray" {
  tab = open_office(1)
  for keep in [Kind.letter, :book, :gem] {
    send(tab, keep, :short)
    wait_for_turn(tab)
  }

  expect shown(tab, ".parcel.kind-tea .gain") == "−1"
  send(tab, :tea, :short)
  expect shown(tab, ".shelf .points") == "1 | −1 | 2 | 0 | 0 | 3"
  expect shown(tab, ".shelf .total") == "5 points"
}

fn expect_figures(tab: BrowserTab, figures: [Int]) {
  expect tab.texts(css(".shelf .more"))
    == figures.map(figure => if figure == 0 { "None left" } else { "Up to {figure} more" })
}

// A row's boxes from left to right: # is filled, o is open and x is crossed out.
fn boxes(tab: BrowserTab, kind: Kind) -> Text {
  List
    .filled_by(kind.copies, at => {
      slot = ".shelf .kind-{kind.name} .slot:nth-child({at + 1})"
      marks =
        "#".repeat(tab.count(css("{slot}.filled"))) + "x".repeat(tab.count(css("{slot}.crossed")))
      if marks.is_empty() { "o" } else { marks }
    })
    .join("")
}

fn expect_turn(tab: BrowserTab, tick: Int, canister: Str) {
  expect shown(tab, ".wall-clock, .tray h2") == "Tick {tick} | Canister {canister} is at your desk"
}

test "everything is to be had at first, and picking up a parcel changes nothing" {
  tab = open_office(7)
  expect shown(tab, ".shelf li:first-child .more") == "Up to 10 more"
  expect_figures(tab, [10, 10, 8, 8, 7, 7])
  tab.click("Keep a clock")
  expect_figures(tab, [10, 10, 8, 8, 7, 7])
  expect tab.count(css(".slot.crossed, .slot.filled")) == 0
}

test "the boxes that can't be filled are crossed out, after a reload too" {
  set_time_limit(120s)
  tab = open_office(225)
  play_greedily(tab, count: 5)
  for _ in 0..2 {
    expect_turn(tab, 9, "C")
    expect_figures(tab, [8, 9, 7, 8, 0, 3])
    expect boxes(tab, :clock) == "##xxxxx" and boxes(tab, :gem) == "##oooxx"
    tab.reload()
  }

  play_greedily(tab)
  expect final_scores(tab) == "1. Mabel 40, 2. You 36, 2. Otto 36, 4. Pip 22, 5. Wren 16"
}

test "keeping a parcel fills an open box, and each day of a week starts afresh" {
  set_time_limit(120s)
  tab = open_week(20)
  play_greedily(tab, count: 4)
  expect_turn(tab, 6, "D")
  expect_figures(tab, [7, 10, 6, 8, 3, 6])
  send(tab, :gem, :short)
  expect shown(tab, ".news") == "You kept a gem from D, and sent the rest to Pip."
  expect_figures(tab, [7, 10, 6, 8, 3, 5])
  wait_for_turn(tab)
  expect_turn(tab, 7, "A")
  expect_figures(tab, [7, 10, 6, 8, 3, 5])
  expect boxes(tab, :gem) == "##ooooo"

  play_greedily(tab)
  tab.click("On to Tuesday")
  expect_figures(tab, [10, 10, 8, 8, 7, 7])
  expect tab.count(css(".slot.crossed, .slot.filled")) == 0
}

test "once the other canisters are empty, only the open one counts" {
  set_time_limit(120s)
  tab = open_office(107)
  play_greedily(tab, count: 9)
  expect_turn(tab, 38, "A")
  expect_figures(tab, [1, 0, 1, 2, 0, 0])
  expect boxes(tab, :book) == "##oxxxxx"
}

test "parcels that are on their way to a rival still count" {
  set_time_limit(120s)
  tab = open_office(111)
  play_greedily(tab, count: 10)
  expect_turn(tab, 34, "E")
  expect_figures(tab, [1, 3, 0, 0, 0, 0])
}

test "Rules explains the figures and the crosses" {
  tab = open_office(1)
  tab.click("Rules")
  expect tab.has_text(css("dialog"), "Each row says how many more you could get at best")
  expect tab.has_text(css("dialog"), "those that are crossed out can never be filled")
}
