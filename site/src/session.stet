// The game that's being played, and the clock that runs it.
import router
import storage
import widgets/toasts
import ./sound
import ./map/floor_plan { FloorPlan }
import ./pace
import ./rules/game { Game }
import ./rules/network { Lane, Tube }
import ./rules/notebook { Notebook }
import ./rules/office
import ./rules/parcels { Kind, count_of, kind_of }
import ./rules/saved { OfficeNumber, SavedGame, office_count }
import ./rules/turns { Move }

const thinking_time = 300ms

live saved_game = storage.slot<SavedGame?>("game", none, on.outside_change: follow_other_tab())

// The game as it was when it was opened, and how many have been opened since the page was.
var opened = first_game(@saved_game.value)
pub var games_opened = 0

pub var draft = @opened.restore()

// The kind that you've picked up but not yet kept, and the tube that you're pointing at.
pub var chosen: Kind? = none
pub var aimed: Lane? = none

pub live office_number = @opened.office
pub live plan = FloorPlan(Game(@office_number).network, @office_number)
pub live notes = Notebook(:you, @draft)

pub live is_under_way = not @notes.turns.is_empty() and not @draft.is_over()

pub live aimed_route = if @notes.open is not none and @aimed is some(lane) {
  @draft.way_back(lane) else [@draft.network.tube(:you, lane)]
} else {
  List<Tube>()
}

task run_office {
  run while not office.is_your_turn(@draft) and not @draft.is_over()

  while not office.is_your_turn(@draft) and not @draft.is_over() {
    if @draft.waiting() is none { await pace.glide() } else { await pace.linger(thinking_time) }
    office.advance(edit @draft)
    if office.is_your_turn(@draft) { sound.ring() }
  }
}

pub fn choose(kind: Kind) {
  if @notes.open is some(opening) and count_of(kind, opening.cards) > 0 { @chosen = kind }
}

pub fn aim(lane: Lane?) { @aimed = lane }

pub fn send(lane: Lane) {
  if not office.is_your_turn(@draft) { return }
  keep = @chosen else return toasts.show("Pick a parcel to keep first.", duration: 3s)
  play(Move { keep, lane })
}

pub fn keep_last() {
  opening = @notes.open else return
  play(Move { keep: kind_of(opening.cards[0]), lane: none })
}

fn play(move: Move) {
  @draft.play(move) catch refusal { return toasts.show(refusal.reason, duration: 3s) }
  @chosen = none
  @aimed = none
  save()
  if move.lane is not none { sound.whistle() }
}

fn save() { @saved_game.set(SavedGame.of(@office_number, @draft)) }

// A link to another office leaves your saved game alone until you make a move there.
fn first_game(stored: SavedGame?) -> SavedGame {
  if linked_office() is some(linked) and stored?.office != linked {
    return SavedGame { office: linked }
  }

  stored else SavedGame { office: random_office() }
}

fn linked_office() -> OfficeNumber? { OfficeNumber.of(try router.query("office")?.to_int()) }

fn random_office() -> OfficeNumber { 1 + Random.below(office_count) }

fn open(next: SavedGame) {
  @opened = next
  @games_opened += 1
  @draft = next.restore()
  @chosen = none
  @aimed = none
  pace.rewind()
}

pub fn start_over() {
  open(SavedGame { office: @office_number })
  save()
}

pub fn move_office() {
  open(SavedGame { office: random_office() })
  save()

  // Otherwise a reload would go back to the office in the link.
  router.replace("/")
}

fn follow_other_tab() {
  if @saved_game.value is some(theirs) and theirs.office == @office_number { open(theirs) }
}
