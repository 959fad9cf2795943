// The one saved game or week, which all of the browser's tabs share.
import storage
import ./links
import ./rules/saved { SavedGame }
import ./rules/sitting { Contest }
import ./session
import ./views/question

live slot = storage.slot<SavedGame?>("game", none, on.outside_change: follow_other_tab())
pub live saved_game = @slot.value

// Saves what's on the screen. A claim in app.stet has every caller ask `may_save` first.
pub fn save() { @slot.set(SavedGame.of(session.sitting)) }

// The saved game or week may not be the one on the screen, after a link or another tab's move. If
// it's unfinished, this asks before it's replaced. If another game is opened meanwhile, it returns
// false, since what the caller meant to do was for the one before.
pub fn may_save() -> Bool {
  opened_before = session.games_opened
  var given_up: Contest? = none
  loop {
    // Another tab may have saved while this one was frozen, or was asking.
    @slot.read_again()
    if session.games_opened != opened_before { return false }
    stored = @slot.value else return true
    if stored.contest() == given_up { return true }
    if not stored.is_lost_by(SavedGame.of(session.sitting)) { return true }
    match await question.ask(stored.contest()) {
      :replace => given_up = stored.contest()
      :keep => return false
      :go_there => {
        go_to_saved_game()
        return false
      }
    }
  }
}

fn go_to_saved_game() {
  @slot.read_again()
  newest = @slot.value else return
  session.open(newest.restore())
  stay_after_reload()
}

fn follow_other_tab() {
  if @slot.value is some(theirs) and theirs.contest() == session.contest {
    session.open(theirs.restore())
  }
}

// A reload opens the office or week in the address, or else the saved one. So the address names
// the one on the screen only if it couldn't be saved.
pub fn stay_after_reload() {
  is_saved = not @slot.has_failed and not @slot.is_unreadable
  if is_saved { links.clear_address() } else { links.put_in_address(session.contest) }
}

// With no link and no save, the office was drawn at random, and a reload would draw another.
task keep_first_office {
  if links.linked_contest() is not none or @slot.value is not none { return }

  // A save that this version of the page can't read may still be someone's game.
  if not @slot.is_unreadable and await may_save() { save() }
  stay_after_reload()
}
