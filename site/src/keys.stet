// The keyboard shortcuts for a turn.
import widgets/shortcuts { Command, Keys }
import ./rules/network { Lane }
import ./rules/parcels { Kind }
import ./session

pub type Shortcut = pick(Kind) | send(Lane)

table key_for(kind: Kind) -> Keys {
  :letter => "l"
  :tea    => "t"
  :book   => "b"
  :plant  => "p"
  :clock  => "c"
  :gem    => "g"
}

pub fn commands() -> List<Command<Shortcut>> {
  picks = Kind.all.map(kind => Command {
    id: Shortcut.pick(kind),
    label: "Pick a {kind.one}",
    keys: key_for(kind),
  })

  sends = Lane.all.map(lane => Command {
    id: Shortcut.send(lane),
    label: lane.title,
    keys: "{Int(lane) + 1}",
  })

  picks + sends
}

var listener = shortcuts.Listener()

pub fn press(event: KeyEvent) {
  match @listener.press(event, commands()) {
    some(:pick(kind)) => session.choose_by_key(kind)
    some(:send(lane)) => session.send(lane)
    none => {}
  }
}
