// There's one saved game, and it needn't be the one on the screen: a link may have opened another
// office, or another tab may have saved since. An unfinished one is only replaced if you agree.
import json
import test_tabs { BrowserTab, css }
import ./rules/saved { SavedGame, drawn_game }
import ./walkthrough { open_saved }

with test_tabs

type Stage = unstarted | under_way | last_parcel | finished

fn game_at(stage: Stage, seed: Int) -> SavedGame {
  SavedGame { office, moves } = drawn_game(seed)
  count = match stage {
    :unstarted => 0
    :under_way => 1 + seed % 5
    :last_parcel => moves.find_where(move => move.lane is none) else panic("you emptied nothing")
    :finished => moves.size
  }

  SavedGame { office, moves: moves[..count].list() }
}

// A tab that shows one game, while another tab has since saved a different one.
fn open_with(showing: SavedGame, saved: SavedGame) -> BrowserTab {
  tab = open_saved(showing)
  tab.store(:local, "game", json.encode(saved))
  tab
}

fn expect_saved(tab: BrowserTab, game: SavedGame) {
  expect tab.stored(:local, "game") == json.encode(game)
}

test "whatever is on the screen, no control replaces an unfinished game unless you agree" {
  set_time_limit(120s)
  stage = each(Stage.all)
  yours = game_at(:under_way, 10 + Int(stage))
  tab = open_with(game_at(stage, 2), yours)

  // A parcel comes before the tubes on the page, so one is picked by the time that they're tried.
  buttons = tab.texts(css("button")).filter(text => not text.is_blank())
  pipes = ["short", "middle", "long"].map(lane => css(".pipe.clerk-you.lane-{lane} text"))
  for control in buttons.map(text => css("button", text: text)) + pipes {
    if tab.is_disabled(control) { continue }
    tab.click(control)
    tab.press("escape")
    expect_saved(tab, yours)
  }

  for key in ["1", "2", "3", "4"] {
    tab.press(key)
    tab.press("escape")
    expect_saved(tab, yours)
  }
}
