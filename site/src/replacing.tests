// There's one saved game, and it needn't be the one on the screen: a link may have opened another
// office, or another tab may have saved since. An unfinished one is only replaced if you agree.
import test_tabs { BrowserTab, css, wait }
import ./rules/saved { SavedGame }
import ./testing/opening { expect_saved, open_saved, skip_frames, store_save }
import ./testing/playing { agree_to_replace, make_move, play_greedily, send, wait_for_turn }
import ./testing/reading { final_scores, shown }
import ./testing/saves { cut_to, drawn_game, greedy_save, office_seven_after }
import ./testing/walkthrough { after_moves }

with test_tabs

type Stage = unstarted | under_way | last_parcel | finished

fn game_at(stage: Stage, seed: Int) -> SavedGame {
  whole = drawn_game(seed)
  moves = whole.moves
  count = match stage {
    :unstarted => 0
    :under_way => 1 + seed % 5
    :last_parcel => moves.find_where(move => move.lane is none) else panic("you emptied nothing")
    :finished => moves.size
  }

  cut_to(whole, count)
}

// A tab that shows one game, while another tab has since saved a different one.
fn open_with(showing: SavedGame, saved: SavedGame) -> BrowserTab {
  tab = open_saved(showing)
  store_save(tab, saved)
  tab
}

test "whatever is on the screen, no control replaces an unfinished game unless you agree" {
  set_time_limit(120s)
  stage = each(Stage.all)
  yours = game_at(:under_way, 10 + Int(stage))
  try_every_control(open_with(game_at(stage, 2), yours), yours)
}

test "no control replaces an unfinished week unless you agree, in a game or in another week" {
  set_time_limit(120s)
  yours = greedy_save(5, :monday)
  showing = each(
    SavedGame { office: 21 },
    greedy_save(16, :tuesday, moves: 1),
    greedy_save(16, :tuesday),
    greedy_save(16, :friday),
  )
  try_every_control(open_with(showing, yours), yours)
}

fn try_every_control(tab: BrowserTab, yours: SavedGame) {
  // A parcel comes before the tubes on the page, so one is picked by the time that they're tried.
  buttons = tab.texts(css("button")).filter(text => not text.is_blank())
  pipes = ["short", "middle", "long"].map(lane => css(".pipe.clerk-you.lane-{lane} text"))
  for control in buttons.map(text => css("button", text: text)) + pipes {
    if tab.is_disabled(control) { continue }
    tab.click(control)
    tab.press("escape")
    expect_saved(tab, yours)
  }

  for key in ["l", "t", "b", "p", "c", "g", "1", "2", "3", "4"] {
    tab.press(key)
    tab.press("escape")
    expect_saved(tab, yours)
  }
}

test "a move in a linked office asks once, and is made only if you agree" {
  (yours, linked) = (game_at(:under_way, 1), game_at(:unstarted, 2))
  tab = open_saved(yours)
  tab.visit("/?office={linked.office}")
  skip_frames(tab)
  moves = drawn_game(2).moves
  make_move(tab, moves[0])
  expect tab.is_visible("Replace your unfinished game in office {yours.office}?")
  expect shown(tab, "dialog p, dialog button")
    == "Only one game can be saved. | Go to that game | Keep that game | Replace it"
  expect tab.is_focused("Keep that game")
  if each(true, false) { tab.click("Keep that game") } else { tab.press("escape") }
  expect shown(tab, ".share, .clerk-you .held") == "No. {linked.office} | 0 parcels"
  expect tab.count(css(".parcel[aria-pressed=true]")) == 1
  expect_saved(tab, yours)

  make_move(tab, moves[0])
  agree_to_replace(tab)
  wait_for_turn(tab)
  make_move(tab, moves[1])
  expect_saved(tab, cut_to(drawn_game(2), 2))
}

test "a finished game's buttons replace another tab's game if you agree" {
  (button, is_same_office) = each(("Same deal again", true), ("New game", false))
  finished = game_at(:finished, 2)
  tab = open_with(finished, game_at(:under_way, 1))
  tab.click(button)
  agree_to_replace(tab)
  tab.reload()
  expect shown(tab, ".clerk-you .held") == "0 parcels"
  expect (shown(tab, ".share") == "No. {finished.office}") == is_same_office
}

test "leaving the game on the screen doesn't give up a different one that's saved" {
  yours = game_at(:under_way, 1)
  tab = open_with(game_at(:under_way, 2), yours)
  tab.click("New game")
  tab.click("Leave it")
  tab.click("Keep that game")
  expect_saved(tab, yours)
}

test "a saved game that's finished, or has no moves, is replaced without a question" {
  showing = game_at(:unstarted, 2)
  tab = open_with(showing, game_at(each(Stage.unstarted, Stage.finished), 1))
  move = drawn_game(2).moves[0]
  make_move(tab, move)
  expect_saved(tab, SavedGame { ..showing, moves: [move] })
}

test "agreeing to replace one game doesn't replace another that's saved meanwhile" {
  tab = open_with(game_at(:unstarted, 2), game_at(:under_way, 1))
  make_move(tab, drawn_game(2).moves[0])

  // It's in a third office, or in the one on the screen.
  newer = game_at(:under_way, each(3, 2))
  store_save(tab, newer)
  agree_to_replace(tab)
  tab.press("escape")
  expect_saved(tab, newer)
}

test "a second question in a row has the focus on keeping that game" {
  tab = open_with(game_at(:unstarted, 2), game_at(:under_way, 1))
  tab.click("New game")
  store_save(tab, office_seven_after(2))
  agree_to_replace(tab)
  expect tab.name_of(css("dialog")) == "Replace your unfinished game in office 7?"
  expect tab.is_focused("Keep that game")
}

test "going to the saved game drops the move or the new game that raised the question" {
  yours = office_seven_after(2)
  tab = open_saved(yours)
  tab.visit("/?office=8")
  tab.click("Keep a letter")
  tab.click(each(css(".mouth", showing: "Pip"), "New game"))
  tab.click("Go to that game")
  for _ in 0..2 {
    wait(5s)
    expect shown(tab, ".share, .wall-clock, .clerk-you .held, .tray h2")
      == "No. 7 | Tick 12 | 2 parcels | Canister C is at your desk"
    expect tab.count(css("dialog, .parcel[aria-pressed=true], .pipe.lit")) == 0
    expect_saved(tab, yours)
    tab.reload()
  }
}

test "whatever is on the screen, you go to the newest save, and play on with no more questions" {
  set_time_limit(120s)
  stage = each(Stage.all)
  tab = open_with(game_at(stage, 2), game_at(:under_way, 1))
  if stage == :finished {
    tab.click("Same deal again")
  } else {
    make_move(tab, drawn_game(2).moves[game_at(stage, 2).moves.size])
  }

  // Another tab saves while this one is asking, and this one may not hear of it.
  store_save(tab, office_seven_after(2), is_heard: each(true, false))
  tab.click("Go to that game")
  expect shown(tab, ".share, .wall-clock") == "No. 7 | Tick 12"
  expect_saved(tab, office_seven_after(2))
  send(tab, :tea, :short)
  expect_saved(tab, office_seven_after(3))
}

test "going to the saved game while the rivals are moving leaves none of their turns to be made" {
  tab = open_saved(game_at(:unstarted, 2))
  make_move(tab, drawn_game(2).moves[0])
  store_save(tab, office_seven_after(2))
  tab.click("New game")
  tab.click("Leave it")
  expect tab.is_visible("The tubes are humming")
  tab.click("Go to that game")
  wait(10s)
  expect shown(tab, ".share, .wall-clock, .clerk-you .held") == "No. 7 | Tick 12 | 2 parcels"
}

test "if the save has been erased meanwhile, going to it only drops the move" {
  showing = game_at(:unstarted, 2)
  tab = open_with(showing, game_at(:under_way, 1))
  make_move(tab, drawn_game(2).moves[0])
  tab.store(:local, "game", none)
  tab.click("Go to that game")
  expect shown(tab, ".share, .clerk-you .held") == "No. {showing.office} | 0 parcels"
  expect tab.stored(:local, "game") is none
}

test "a tab that missed some moves catches up, and doesn't save over them" {
  tab = open_saved(game_at(:unstarted, 2))
  ahead = game_at(:under_way, 2)
  store_save(tab, ahead, is_heard: false)
  make_move(tab, drawn_game(2).moves[0])
  expect_saved(tab, ahead)
  expect shown(tab, ".clerk-you .held") == "3 parcels"
}

test "a new game from a friend's office asks before it replaces your saved game" {
  tab = after_moves(1)
  tab.visit("/?office=77")
  tab.click("New game")
  tab.press("escape")
  tab.visit("/")
  expect shown(tab, ".share, .total") == "No. 1 | 1 point"
}

const mondays_ending = "Week 5 · Monday | You, Pip, Mabel and Otto tie on 34 points"
const question = "dialog :is(h2, p, button)"

test "a week's first move asks before it replaces a game, even one in Monday's office" {
  game = each(office_seven_after(2), SavedGame { ..greedy_save(5, :monday, moves: 1), week: none })
  tab = open_saved(game)
  tab.visit("/?week=5")
  send(tab, :gem, :return_loop)
  expect shown(tab, question)
    == "Replace your unfinished game in office {game.office}? | Only one game can be saved. | Go to that game | Keep that game | Replace it"
  expect_saved(tab, game)
  agree_to_replace(tab)
  expect_saved(tab, greedy_save(5, :monday, moves: 1))
}

test "a move in a linked office asks before it replaces a week that's between days" {
  set_time_limit(120s)
  tab = open_saved(greedy_save(5, :monday))
  tab.visit("/?office=22")
  send(tab, :gem, :return_loop)
  expect shown(tab, question)
    == "Replace your unfinished week 5? | Only one game or week can be saved. | Go to that week | Keep that week | Replace it"
  expect tab.is_focused("Keep that week")
  tab.click("Go to that week")
  tab.reload()
  expect shown(tab, ".share, .results h2") == mondays_ending

  tab.visit("/?office=22")
  skip_frames(tab)
  send(tab, :gem, :return_loop)
  agree_to_replace(tab)
  wait_for_turn(tab)
  play_greedily(tab)
  expect shown(tab, ".share") == "No. 22"
  expect final_scores(tab) == "1. Pip 46, 2. Wren 39, 3. You 36, 4. Mabel 31, 5. Otto 18"
}

test "going on asks before it replaces what another tab has saved" {
  tab = open_saved(greedy_save(5, :monday))
  other = each(office_seven_after(2), greedy_save(16, :monday))
  store_save(tab, other)
  tab.click("On to Tuesday")
  tab.press("escape")
  expect shown(tab, ".share, .results h2") == mondays_ending
  expect_saved(tab, other)
  tab.click("On to Tuesday")
  agree_to_replace(tab)
  expect_saved(tab, greedy_save(5, :tuesday, moves: 0))
}
