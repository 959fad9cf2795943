// The game or week on the screen, and all that changes it.
import ./choice
import ./links
import ./map/floor_plan { FloorPlan }
import ./pace
import ./rules/game { Game }
import ./rules/network { Lane }
import ./rules/notebook { Notebook }
import ./rules/office
import ./rules/parcels { Kind, count_of, kind_of }
import ./rules/saved { SavedGame }
import ./rules/sitting { Contest, Sitting, office_count }
import ./rules/turns { Move }
import ./rules/week { week_count }
import ./saving
import ./sound
import ./views/notice

pub var sitting = first_sitting(saving.saved_game)

// This changes whenever the game on the screen is replaced, even by the same one.
pub var games_opened = 0

pub live game = @sitting.game
pub live contest = @sitting.contest()
pub live week = @sitting.week
pub live office_number = @sitting.office
pub live plan = FloorPlan(Game(@office_number).network, @office_number)
pub live notes = Notebook(:you, @game)

// Opening a link to another office or week leaves your save alone.
fn first_sitting(stored: SavedGame?) -> Sitting {
  if links.linked_contest() is some(linked) and stored?.contest() != linked {
    return Sitting.start(linked)
  }

  stored?.restore() else Sitting.start(random_game())
}

pub fn random_game() -> Contest { :game(1 + Random.below(office_count)) }

pub fn random_week() -> Contest { :week(1 + Random.below(week_count)) }

pub fn choose(kind: Kind) {
  if @notes.open is some(opening) and count_of(kind, opening.cards) > 0 { choice.pick(kind) }
}

// A last parcel has no tube to be chosen, so its key is the whole move.
pub fn choose_by_key(kind: Kind) {
  opening = @notes.open else return
  if opening.cards is [last] and kind_of(last) == kind { keep_last() } else { choose(kind) }
}

pub fn send(lane: Lane) {
  opening = @notes.open else return
  if opening.cards.size == 1 { return notice.show(:illegal(:nothing_to_send)) }
  keep = choice.picked else return notice.show(:nothing_picked)
  play(Move { keep, lane })
}

pub fn keep_last() {
  opening = @notes.open else return
  play(Move { keep: kind_of(opening.cards[0]), lane: none })
}

action play(move: Move) {
  skip if running

  var next = @game
  next.play(move) catch refusal { return notice.show(:illegal(refusal)) }
  if not await saving.may_save() { return }
  @sitting.game = next
  choice.reset_for_next_turn()
  saving.save()
  if move.lane is not none { sound.whistle() }
}

// One tick or one rival's turn, for clock.stet. There's nothing to save, since a save has only your
// own moves.
pub fn advance() { office.advance(edit @sitting.game) }

// Puts `next` on the screen, and leaves the save alone.
pub fn open(next: Sitting) {
  @sitting = next
  @games_opened += 1
  choice.reset_for_next_game()
  pace.rewind()
}

// The address may still be a link to the contest that you're leaving, so it has to change too.
pub action start(next: Contest) {
  skip if running

  if await begin(next) { saving.stay_after_reload() }
}

// The contest is the same, so the address stays as it is, along with any link that you came by.
pub action start_over() {
  skip if running

  _ = await begin(@contest)
}

// Opens and saves a contest's first turn. Returns false if the save isn't to be replaced.
fn begin(next: Contest) -> Bool {
  if not await saving.may_save() { return false }
  open(Sitting.start(next))
  saving.save()
  true
}

// If another tab has already gone on, `may_save` catches up with it instead.
pub action go_on() {
  skip if running

  if not await saving.may_save() { return }
  tomorrow = @week?.after(@game) else return
  open(Sitting.morning(tomorrow))
  saving.save()
}
