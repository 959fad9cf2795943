// The game or week that's being played, and the clock that runs it.
import browser
import router
import storage
import ./choice
import ./sound
import ./map/floor_plan { FloorPlan }
import ./pace
import ./rules/game { Game }
import ./rules/network { Lane }
import ./rules/notebook { Notebook }
import ./rules/office
import ./rules/parcels { Kind, count_of, kind_of }
import ./rules/saved { SavedGame }
import ./rules/sitting { Contest, OfficeNumber, Sitting, office_count }
import ./rules/turns { Move }
import ./rules/week { WeekNumber, week_count }
import ./views/notice
import ./views/question

const thinking_time = 300ms

live saved_game = storage.slot<SavedGame?>("game", none, on.outside_change: follow_other_tab())

pub var sitting = first_game(@saved_game.value)

// This changes whenever the game on the screen is replaced, even by the same one.
pub var games_opened = 0

pub live game = @sitting.game
pub live contest = @sitting.contest()
pub live week = @sitting.week
pub live office_number = @sitting.office
pub live plan = FloorPlan(Game(@office_number).network, @office_number)
pub live notes = Notebook(:you, @game)

task run_office {
  run while not office.is_your_turn(@game) and not @game.is_over()

  while not office.is_your_turn(@game) and not @game.is_over() {
    if @game.waiting() is none { await pace.glide() } else { await pace.linger(thinking_time) }
    office.advance(edit @sitting.game)
    if office.is_your_turn(@game) { sound.ring() }
  }
}

pub fn choose(kind: Kind) {
  if @notes.open is some(opening) and count_of(kind, opening.cards) > 0 { choice.pick(kind) }
}

// A last parcel has no tube to be chosen, so its key is the whole move.
pub fn choose_by_key(kind: Kind) {
  opening = @notes.open else return
  if opening.cards is [last] and kind_of(last) == kind { keep_last() } else { choose(kind) }
}

pub fn send(lane: Lane) {
  opening = @notes.open else return
  if opening.cards.size == 1 { return notice.show(:illegal(:nothing_to_send)) }
  keep = choice.picked else return notice.show(:nothing_picked)
  play(Move { keep, lane })
}

pub fn keep_last() {
  opening = @notes.open else return
  play(Move { keep: kind_of(opening.cards[0]), lane: none })
}

action play(move: Move) {
  skip if running

  var next = @game
  next.play(move) catch refusal { return notice.show(:illegal(refusal)) }
  if not await may_save() { return }
  @sitting.game = next
  choice.reset_for_next_turn()
  save()
  if move.lane is not none { sound.whistle() }
}

fn save() { @saved_game.set(SavedGame.of(@sitting)) }

// The saved game or week may not be the one on the screen, after a link or another tab's move. If
// it's unfinished, this asks before it's replaced.
fn may_save() -> Bool {
  opened_before = @games_opened
  var given_up: Contest? = none
  loop {
    // Another tab may have saved while this one was frozen, or was asking.
    @saved_game.read_again()
    if @games_opened != opened_before { return false }
    stored = @saved_game.value else return true
    if stored.contest() == given_up { return true }
    if not stored.is_lost_by(SavedGame.of(@sitting)) { return true }
    match await question.ask(stored.contest()) {
      :replace => given_up = stored.contest()
      :keep => return false
      :go_there => {
        go_to_saved_game()
        return false
      }
    }
  }
}

fn go_to_saved_game() {
  @saved_game.read_again()
  newest = @saved_game.value else return
  open(newest.restore())
  stay_after_reload()
}

pub table link_to(linked: Contest) -> Text {
  :game(number) => "{window.origin}/?office={number}"
  :week(number) => "{window.origin}/?week={number}"
}

// Opening a link to another office or week leaves your save alone.
fn first_game(stored: SavedGame?) -> Sitting {
  if linked_contest() is some(linked) and stored?.contest() != linked {
    return Sitting.start(linked)
  }

  stored?.restore() else Sitting.start(random_game())
}

// With no link and no save, the office was drawn at random, and a reload would draw another.
task keep_first_office {
  if linked_contest() is not none or @saved_game.value is not none { return }

  // A save that this version of the page can't read may still be someone's game.
  if not @saved_game.is_unreadable and await may_save() { save() }
  stay_after_reload()
}

fn linked_contest() -> Contest? {
  if linked_week() is some(number) { :week(number) } else { :game(try linked_office()) }
}

fn linked_week() -> WeekNumber? { WeekNumber.of(try router.query("week")?.to_int()) }

fn linked_office() -> OfficeNumber? { OfficeNumber.of(try router.query("office")?.to_int()) }

pub fn random_game() -> Contest { :game(1 + Random.below(office_count)) }

pub fn random_week() -> Contest { :week(1 + Random.below(week_count)) }

fn open(next: Sitting) {
  @sitting = next
  @games_opened += 1
  choice.reset_for_next_game()
  pace.rewind()
}

pub action start_over() {
  skip if running

  if not await may_save() { return }
  open(Sitting.start(@contest))
  save()
}

pub action start(next: Contest) {
  skip if running

  if not await may_save() { return }
  open(Sitting.start(next))
  save()
  stay_after_reload()
}

// If another tab has already gone on, `may_save` catches up with it instead.
pub action go_on() {
  skip if running

  if not await may_save() { return }
  tomorrow = @week?.after(@game) else return
  open(Sitting.morning(tomorrow))
  save()
}

// A reload opens the office or week in the address, or else the saved one. So the address names
// this one only if it couldn't be saved.
fn stay_after_reload() {
  is_saved = not @saved_game.has_failed and not @saved_game.is_unreadable
  match @contest {
    _ if is_saved => router.replace("/")
    :game(number) => router.replace("/?office={number}")
    :week(number) => router.replace("/?week={number}")
  }
}

fn follow_other_tab() {
  if @saved_game.value is some(theirs) and theirs.contest() == @contest { open(theirs.restore()) }
}
