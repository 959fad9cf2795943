// The move that you're making up your mind about: the parcel that's picked, and the tube that's
// lit. None of it is saved.
import ./rules/game { Game }
import ./rules/network { Lane, Tube }
import ./rules/office { is_your_turn }
import ./rules/parcels { Kind }
import ./views/notice

// The kind that you've picked up but not yet kept.
pub var picked: Kind? = none

pub type Aimer = map_pointer | tray_pointer | focus

// The tubes that have the pointer or the focus, and the one that's lit.
var aims = Map<Aimer, Lane>()
var aimed: Lane? = none

pub fn pick(kind: Kind) {
  @picked = kind
  if notice.reason == :nothing_picked { notice.clear() }
}

// A tube is lit when the pointer or the focus comes to it, or when the other one leaves its own.
pub fn aim(aimer: Aimer, lane: Lane?) {
  if lane is some(entered) { @aims[aimer] = entered } else { _ = @aims.swap_remove(aimer) }
  @aimed = lane else @aims.values().last()
}

// The lit tube's way back, or just that tube if it has none.
pub fn lit_route(game: Game) -> List<Tube> {
  lane = @aimed else return []
  if not is_your_turn(game) { return [] }
  game.way_back(lane) else [game.network.tube(:you, lane)]
}

pub fn reset_for_next_turn() {
  @picked = none
  @aimed = none
  notice.clear()

  // The tray's buttons go now, with no word that the pointer or the focus has left them.
  @aims.retain((aimer, _) => aimer == :map_pointer)
}

// Another game may have another map, so the pipe under the pointer is forgotten too.
pub fn reset_for_next_game() {
  reset_for_next_turn()
  @aims = Map()
}
