// Where "Who took what" doesn't fit, it scrolls sideways to keep up with the replay.
import random
import test_tabs { BrowserTab, css, wait }
import ./rules/game { Game }
import ./rules/network { Clerk }
import ./rules/saved { SavedGame }
import ./rules/sitting { Sitting }
import ./rules/week { Day }
import ./testing/opening { open_page, skip_frames }
import ./testing/players { played_greedily }
import ./testing/playing { play_greedily }
import ./testing/reading { final_scores, scrolled, shown }
import ./testing/saves { cut_to, drawn_game, greedy_save }

with test_tabs

fn greedy_office_seven() -> SavedGame {
  SavedGame.of(Sitting { office: 7, game: played_greedily(Game(7)) })
}

// The five names are in the chart's frame, and so is the pick, to their right.
fn expect_shows(tab: BrowserTab, pick: Str) {
  frame = tab.bounding_box(css(".scroller"))
  box = tab.bounding_box(css(pick))
  expect box.x + box.width <= frame.x + frame.width + 0.5
  expect shown(tab, ".lane text") == "You | Pip | Mabel | Wren | Otto"
  for name in tab.bounding_boxes(css(".lane text")) {
    expect frame.x - 0.5 <= name.x and name.x + name.width <= box.x
  }
}

test "a phone's chart shows the last turn, and then each one that you step back to" {
  set_time_limit(120s)
  tab = open_page("/?office=7", on_phone: true)
  skip_frames(tab)
  play_greedily(tab)
  expect final_scores(tab) == "1. Pip 48, 2. Mabel 39, 3. Otto 32, 4. Wren 31, 5. You 22"
  expect shown(tab, ".caption h3") == "Turn 50 of 50"
  expect_shows(tab, ".pick.current.clerk-wren.kind-plant")

  tab.scroll_by(css("html"), 0.0, 400.0)
  before = scrolled(tab)
  for _ in 0..25 { tab.tap("Previous turn") }
  expect shown(tab, ".caption p") == "You kept a plant from C, and sent the rest to Pip."
  expect_shows(tab, ".pick.current.clerk-you.kind-plant")
  expect scrolled(tab) == before

  for width in [1100, 1366] {
    tab.resize(width, 768)
    expect not tab.overflows_horizontally(css(".scroller"))
  }
}

// Before the first turn, the chart shows its start.
fn expect_shows_turn(tab: BrowserTab) {
  is_start = shown(tab, ".caption h3") == "Turn 0 of 50"
  expect_shows(tab, if is_start { ".pick[transform='translate(76 20)']" } else { ".pick.current" })
}

fn scroll_chart(tab: BrowserTab, pixels: Int) { tab.scroll_by(css(".scroller"), F64(pixels), 0.0) }

type Change = slide | previous | next | watch

test "however the turn changes, the chart shows it and the names, and the page stays still" {
  set_time_limit(120s)
  width = each(320, 390, 664, 900)
  var rng = random.new(width)
  tab = open_page("/", saved: drawn_game(width), on_phone: true)
  skip_frames(tab)
  tab.resize(width, 664)
  expect_shows_turn(tab)

  // At its very end, the page would move if anything on it got shorter.
  tab.scroll_by(css("html"), 0.0, 5000.0)
  before = (scrolled(tab), tab.bounding_box(css(".scroller")))
  for _ in 0..30 {
    scroll_chart(tab, rng.between(-700, 700))
    match Change.all[rng.below(Change.all.size)] {
      :previous if tab.is_enabled("Previous turn") => tab.click("Previous turn")
      :next if tab.is_enabled("Next turn") => tab.click("Next turn")
      :watch => {
        tab.click("Watch")
        for _ in 0..4 {
          expect_shows_turn(tab)
          wait(1s)
        }

        if tab.is_visible("Pause") { tab.click("Pause") }
      }
      else => {
        turn = tab.value("Turn").to_int() else panic("the slider has no number")
        tab.type("Turn", "{(turn + rng.between(1, 50)) % 51}")
      }
    }

    expect_shows_turn(tab)
    expect (scrolled(tab), tab.bounding_box(css(".scroller"))) == before
  }
}

test "each day's chart opens on its last turn, with the page where it was" {
  set_time_limit(120s)
  tab = open_page("/", saved: greedy_save(5, :wednesday), on_phone: true)
  expect_shows_turn(tab)
  for day in [Day.monday, :wednesday, :tuesday] {
    tab.type("Turn", "3")
    tab.hover(day.title)
    before = scrolled(tab)
    tab.click(day.title)
    expect shown(tab, ".caption h3") == "Turn 50 of 50" and scrolled(tab) == before
    expect_shows_turn(tab)
  }
}

test "the chart stays where it's scrolled by hand, and when a parcel in view is picked" {
  set_time_limit(120s)
  tab = open_page("/", saved: greedy_office_seven(), on_phone: true)
  (last, plant) = (css(".pick.current"), css(".pick.clerk-you.kind-plant"))
  at_first = tab.bounding_box(last).x
  scroll_chart(tab, -300)
  wait(5s)
  expect (tab.bounding_box(last).x - at_first).round() == 300.0
  expect_shows(tab, ".pick.clerk-you.kind-plant")

  before = tab.bounding_box(css(".plot")).x
  tab.tap(plant)
  expect shown(tab, ".caption h3") == "Turn 25 of 50"
  expect tab.bounding_box(css(".plot")).x == before
}

test "when you keep the game's last parcel, the chart shows it, with each name level with its row" {
  set_time_limit(120s)
  whole = List.filled_by(20, drawn_game)
      .first_where(it => it.restore().game.turns.last()?.clerk() == :you)
    else panic("you ended none of these games")
  tab = open_page("/", saved: cut_to(whole, whole.moves.size - 1), on_phone: true)
  tab.tap("Keep it")
  expect_shows(tab, ".pick.current.clerk-you")
  for clerk in Clerk.all {
    name = tab.bounding_box(css(".lane.clerk-{clerk.name} text"))
    pick = tab.bounding_boxes(css(".pick.clerk-{clerk.name} > rect"))[0]
    expect (name.y + name.height / 2.0 - pick.y - pick.height / 2.0).abs() < 3.0
  }
}

test "a chart that's scrolled by hand stays put as the window's height changes, but not its width" {
  set_time_limit(120s)
  tab = open_page("/", saved: greedy_office_seven(), on_phone: true)
  scroll_chart(tab, -5000)
  wait(1s)
  tab.resize(390, 720)
  wait(1s)
  expect tab.bounding_box(css(".sheet")).x == tab.bounding_box(css(".scroller")).x

  tab.resize(664, 390)
  wait(1s)
  expect shown(tab, ".caption h3") == "Turn 50 of 50"
  expect tab.overflows_horizontally(css(".scroller"))
  expect_shows_turn(tab)
}
