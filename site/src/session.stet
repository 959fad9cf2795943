// The game that's being played, and the clock that runs it.
import widgets/toasts
import ./map/floor_plan { FloorPlan }
import ./pace
import ./rules/game { Game }
import ./rules/network { Lane, Tube }
import ./rules/notebook { Notebook }
import ./rules/office
import ./rules/parcels { Kind, count_of, kind_of }
import ./rules/turns { Move }

const thinking_time = 300ms

pub var seed = 1
pub var draft = Game(1)

// The kind that you've picked up but not yet kept, and the tube that you're pointing at.
pub var chosen: Kind? = none
pub var aimed: Lane? = none

pub live plan = FloorPlan(Game(@seed).network, @seed)
pub live notes = Notebook(:you, @draft)

pub live aimed_route = if @notes.open is not none and @aimed is some(lane) {
  @draft.network.quickest_return(@draft.network.tube(:you, lane))
} else {
  List<Tube>()
}

task run_office {
  run while not office.is_your_turn(@draft) and not @draft.is_over()
  restart on @seed

  while not office.is_your_turn(@draft) and not @draft.is_over() {
    if @draft.waiting() is none { await pace.glide() } else { await sleep(thinking_time) }
    office.advance(edit @draft)
  }
}

pub fn choose(kind: Kind) {
  if @notes.open is some(opening) and count_of(kind, opening.cards) > 0 { @chosen = kind }
}

pub fn aim(lane: Lane?) { @aimed = lane }

pub fn send(lane: Lane) {
  if not office.is_your_turn(@draft) { return }
  keep = @chosen else return toasts.show("Pick a parcel to keep first.", duration: 3s)
  play(Move { keep, lane })
}

pub fn keep_last() {
  opening = @notes.open else return
  play(Move { keep: kind_of(opening.cards[0]), lane: none })
}

fn play(move: Move) {
  @draft.play(move) catch refusal { return toasts.show(refusal.reason, duration: 3s) }
  @chosen = none
  @aimed = none
}
