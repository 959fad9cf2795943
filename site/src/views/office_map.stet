// The picture of the office: its pipes, its desks and the canisters on their way.
import ../map/floor_plan { FloorPlan, Pipe }
import ../map/geometry { Spot, cell_size, spot_of }
import ../map/grid
import ../rules/game { Game }
import ../rules/network { Clerk, Lane, Tube }
import ../rules/turns { Canister }
import ./chips { Chip, Chips }
import ./portrait { Face }

// `ledges` has each clerk's chips, and `route` is lit up. Pointing at one of your own pipes calls
// `on.aim`, and a click calls `on.send`.
pub view OfficeMap(
  game: Game,
  plan: FloorPlan,
  progress: F64,
  ledges: [List<Chip>],
  route: [Tube] = [],
  on.aim: Lane?,
  on.send: Lane,
) {
  <svg
    class="office-map"
    class.aiming={not route.is_empty()}
    viewBox="0 0 {F64(grid.columns) * cell_size} {F64(grid.rows) * cell_size}"
    role="img"
    aria-label="A map of the five desks and the tubes between them"
  >
    // Your own pipes are drawn last, so that they pass over the others.
    for pipe in plan.pipes.sorted_by(pipe => pipe.tube.from == :you) {
      is_yours = pipe.tube.from == :you
      <PipeRun
        pipe={pipe}
        class.lit={route.has(pipe.tube)}
        on.pointerenter={if is_yours { on.aim(pipe.tube.lane) }}
        on.pointerleave={if is_yours { on.aim(none) }}
        on.click={if is_yours { on.send(pipe.tube.lane) }}
      />
    }
    <WallClock tick={game.now} progress={progress}/>
    for clerk in Clerk.all {
      <Desk
        clerk={clerk}
        ledge={ledges[Int(clerk)]}
        spot={spot_of(plan.desk(clerk))}
        parcels={game.cards_at(:held_by(clerk)).size}
        is_busy={game.waiting()?.clerk == clerk}
      />
    }
    for canister in Canister.all {
      if geometry.canister_spot(canister, game, plan, progress) is some(spot) {
        <Capsule canister={canister} spot={spot}/>
      }
    }
  </svg>
}

// A click on a pipe is only a shortcut, since the tray has a button for each of yours.
view PipeRun(pipe: Pipe, ...g) {
  live tube = pipe.tube
  live outline = geometry.outline(pipe)
  live label = spot_of(pipe.label)

  <g class="pipe clerk-{@tube.from.name} lane-{@tube.lane.name}" role="presentation" ...>
    <title>"{@tube.from.title} → {@tube.to.title}: {@tube.ticks.with_noun("tick", "ticks")}"</title>
    <path class="shadow" d={@outline}/>
    <path class="wall" d={@outline}/>
    <path class="bore" d={@outline}/>
    for at, arrow in geometry.arrows(pipe) key at {
      <path
        class="arrow"
        d="M-2-3L2 0L-2 3"
        transform="translate({arrow.x} {arrow.y}) rotate({arrow.angle})"
      />
    }
    <circle cx={@label.x} cy={@label.y} r="11.5"/>
    <text x={@label.x} y={@label.y}>"{@tube.ticks}"</text>
  </g>
}

view Desk(clerk: Clerk, ledge: [Chip], spot: Spot, parcels: Int, is_busy: Bool) {
  <g class="desk clerk-{clerk.name}" class.busy={is_busy} transform="translate({spot.x} {spot.y})">
    <rect class="top" x="-74" y="-48" width="148" height="96" rx="12"/>
    <rect class="ledge" x="-67" y="11" width="134" height="30" rx="7"/>
    <g transform="translate(0 26)"><Chips chips={ledge}/></g>
    <g transform="translate(-43 -18)"><Face clerk={clerk}/></g>
    <text class="name" x="-12" y="-20">{clerk.title}</text>
    <text class="held" x="-12" y="-1">{parcels.with_noun("parcel", "parcels")}</text>
  </g>
}

view Capsule(canister: Canister, spot: Spot) {
  <g class="capsule canister-{canister.name}" transform="translate({spot.x} {spot.y})">
    <g transform="rotate({spot.angle})">
      <rect class="ends" x="-21" y="-12" width="42" height="24" rx="9"/>
      <rect class="body" x="-12" y="-12" width="24" height="24"/>
    </g>
    <text>{canister.letter}</text>
  </g>
}

view WallClock(tick: Int, progress: F64) {
  live spot = spot_of(floor_plan.clock)

  <g class="wall-clock" transform="translate({@spot.x} {@spot.y - 4.0})">
    <rect x="-74" y="-24" width="148" height="48" rx="24"/>
    <circle cx="-50" r="17"/>
    <path d="M0 2V-13" transform="translate(-50 0) rotate({(F64(tick) + progress) * 30.0})"/>
    <text x="-24" y="8">"Tick {tick}"</text>
  </g>
}
