// A chart of who took what. It has a row for each clerk and a column for each turn, and a thread
// follows each canister from desk to desk.
import icons { Icon }
import ../rules/network { Clerk }
import ../rules/parcels { kind_of }
import ../rules/standings { sealing_turn }
import ../rules/turns { Canister, Turn }
import ./parcel { picture }
import ./words

const names_width = 76
const column_width = 23
const row_height = 28

fn x_of(turn_index: Int) -> Int { names_width + turn_index * column_width }

fn y_of(clerk: Clerk) -> Int { 20 + Int(clerk) * row_height }

fn thread(canister: Canister, record: [Turn]) -> Text {
  var points = List<Text>()
  for at, turn in record {
    if turn.canister() == canister { points.push("{x_of(at)},{y_of(turn.clerk())}") }
  }

  points.join(" ")
}

// `position` and the value of `on.seek` are counts of turns played.
pub view Timeline(record: [Turn], position: Int, on.seek: Int) {
  live followed = record.get(position - 1)?.canister()
  live width = x_of(record.size)
  live axis = Clerk.all.size * row_height + 20

  <section class="panel under" aria-label="Who took what">
    <header>
      <h2>"Who took what"</h2>
      <small class="muted">
        "Pick a parcel to see that turn and its canister's journey. A star marks a seal."
      </small>
    </header>
    <div class="scroller">
      <svg
        class="timeline"
        viewBox="0 0 {@width} {@axis + 4}"
        role="img"
        aria-label="Every turn, by clerk"
      >
        for clerk in Clerk.all {
          <g class="lane clerk-{clerk.name}">
            <text y={y_of(clerk) + 5}>{clerk.title}</text>
            <path d="M{x_of(-1)} {y_of(clerk)}H{@width}"/>
          </g>
        }
        <text class="axis" y={@axis}>"Tick"</text>
        for canister in Canister.all {
          <polyline
            class="thread"
            class.followed={@followed == canister}
            points={thread(canister, record)}
          />
        }
        for at, turn in record key at {
          if record.get(at - 1)?.tick() != turn.tick() {
            <text class="axis tick" x={x_of(at)} y={@axis}>"{turn.tick()}"</text>
          }
          <Pick
            turn={turn}
            won_seal={sealing_turn(kind_of(turn.kept), record)?.kept == turn.kept}
            transform="translate({x_of(at)} {y_of(turn.clerk())})"
            class.on-thread={@followed == turn.canister()}
            class.current={at + 1 == position}
            class.ahead={at >= position}
            on.click={on.seek(at + 1)}
          />
        }
      </svg>
    </div>
  </section>
}

// A click on a parcel is only a shortcut, since the replay's slider reaches every turn.
view Pick(turn: Turn, won_seal: Bool, ...g) {
  live kind = kind_of(turn.kept)

  <g class="pick kind-{@kind.name} clerk-{turn.clerk().name}" role="presentation" ...>
    <title>{words.report(turn)}</title>
    <rect x="-10.5" y="-10.5" width="21" height="21" rx="5"/>
    <svg x="-7.5" y="-7.5" width="15" height="15">
      <Icon name={picture(@kind)} width="15" height="15"/>
    </svg>
    if won_seal { <text class="star" x="1" y="-5">"★"</text> }
  </g>
}
