// The game that's being played, and the clock that runs it.
import browser
import router
import storage
import widgets/toasts
import ./sound
import ./map/floor_plan { FloorPlan }
import ./pace
import ./rules/game { Game, Refusal }
import ./rules/network { Lane, Tube }
import ./rules/notebook { Notebook }
import ./rules/office
import ./rules/parcels { Kind, count_of, kind_of }
import ./rules/saved { OfficeNumber, SavedGame, Sitting, office_count }
import ./rules/turns { Move }
import ./views/question

const thinking_time = 300ms

live saved_game = storage.slot<SavedGame?>("game", none, on.outside_change: follow_other_tab())

// The game as it was when it was opened, and how many have been opened since the page was.
var opened = first_game(@saved_game.value)
pub var games_opened = 0

pub var draft = @opened.restore().game

// The kind that you've picked up but not yet kept, and the tube that you're pointing at.
pub var chosen: Kind? = none
pub var aimed: Lane? = none

pub live office_number = @opened.office
pub live plan = FloorPlan(Game(@office_number).network, @office_number)
pub live notes = Notebook(:you, @draft)

pub live is_under_way = not @notes.turns.is_empty() and not @draft.is_over()

pub live aimed_route = if @notes.open is not none and @aimed is some(lane) {
  @draft.way_back(lane) else [@draft.network.tube(:you, lane)]
} else {
  List<Tube>()
}

task run_office {
  run while not office.is_your_turn(@draft) and not @draft.is_over()

  while not office.is_your_turn(@draft) and not @draft.is_over() {
    if @draft.waiting() is none { await pace.glide() } else { await pace.linger(thinking_time) }
    office.advance(edit @draft)
    if office.is_your_turn(@draft) { sound.ring() }
  }
}

pub fn choose(kind: Kind) {
  if @notes.open is some(opening) and count_of(kind, opening.cards) > 0 { @chosen = kind }
}

// A last parcel has no tube to be chosen, so its key is the whole move.
pub fn choose_by_key(kind: Kind) {
  opening = @notes.open else return
  if opening.cards is [last] and kind_of(last) == kind { keep_last() } else { choose(kind) }
}

pub fn aim(lane: Lane?) { @aimed = lane }

pub fn send(lane: Lane) {
  opening = @notes.open else return
  if opening.cards.size == 1 {
    return toasts.show(Refusal.nothing_to_send.reason, duration: 3s)
  }

  keep = @chosen else return toasts.show("Pick a parcel to keep first.", duration: 3s)
  play(Move { keep, lane })
}

pub fn keep_last() {
  opening = @notes.open else return
  play(Move { keep: kind_of(opening.cards[0]), lane: none })
}

action play(move: Move) {
  skip if running

  var next = @draft
  next.play(move) catch refusal { return toasts.show(refusal.reason, duration: 3s) }
  if not await may_save() { return }
  @draft = next
  @chosen = none
  @aimed = none
  save()
  if move.lane is not none { sound.whistle() }
}

fn save() {
  @saved_game.set(SavedGame.of(Sitting { office: @office_number, game: @draft }))
}

// The saved game may not be the one on the screen, after a link or another tab's move. If it's
// unfinished, this asks before it's replaced.
fn may_save() -> Bool {
  opened_before = @games_opened
  var given_up: OfficeNumber? = none
  loop {
    // Another tab may have saved while this one was frozen, or was asking.
    @saved_game.read_again()
    if @games_opened != opened_before { return false }
    stored = @saved_game.value else return true
    if stored.office == given_up { return true }
    if not stored.is_lost_by(SavedGame.of(Sitting { office: @office_number, game: @draft })) {
      return true
    }

    match await question.ask(stored.office) {
      :replace => given_up = stored.office
      :keep => return false
      :go_there => {
        go_to_saved_game()
        return false
      }
    }
  }
}

fn go_to_saved_game() {
  @saved_game.read_again()
  newest = @saved_game.value else return
  open(newest)
  stay_after_reload()
}

pub fn link_to(number: OfficeNumber) -> Text { "{window.origin}/?office={number}" }

// Opening a link to another office leaves your saved game alone.
fn first_game(stored: SavedGame?) -> SavedGame {
  if linked_office() is some(linked) and stored?.office != linked {
    return SavedGame { office: linked }
  }

  stored else SavedGame { office: random_office() }
}

// With no link and no save, the office was drawn at random, and a reload would draw another.
task keep_first_office {
  if linked_office() is not none or @saved_game.value is not none { return }

  // A save that this version of the page can't read may still be someone's game.
  if not @saved_game.is_unreadable and await may_save() { save() }
  stay_after_reload()
}

fn linked_office() -> OfficeNumber? { OfficeNumber.of(try router.query("office")?.to_int()) }

fn random_office() -> OfficeNumber { 1 + Random.below(office_count) }

fn open(next: SavedGame) {
  @opened = next
  @games_opened += 1
  @draft = next.restore().game
  @chosen = none
  @aimed = none
  pace.rewind()
}

pub action start_over() {
  skip if running

  if not await may_save() { return }
  open(SavedGame { office: @office_number })
  save()
}

pub action move_office() {
  skip if running

  if not await may_save() { return }
  open(SavedGame { office: random_office() })
  save()
  stay_after_reload()
}

// A reload opens the office in the address, or else the saved one. So the address names this office
// only if it couldn't be saved.
fn stay_after_reload() {
  is_saved = not @saved_game.has_failed and not @saved_game.is_unreadable
  if is_saved { router.replace("/") } else { router.replace("/?office={@office_number}") }
}

fn follow_other_tab() {
  if @saved_game.value is some(theirs) and theirs.office == @office_number { open(theirs) }
}
