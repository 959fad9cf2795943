// A chart of who took what. It has a row for each clerk and a column for each turn, and a thread
// follows each canister from desk to desk.
import icons { Icon }
import page
import ../rules/network { Clerk }
import ../rules/parcels { kind_of }
import ../rules/standings { sealing_turn }
import ../rules/turns { Canister, Turn }
import ./parcel { picture }
import ./words

const names_width = 76
const column_width = 23
const row_height = 28
const lanes_start = names_width - column_width

// In a window that's this wide the whole chart shows, so there's nothing to measure.
const roomy_window = 1100

fn x_of(turn_index: Int) -> Int { names_width + turn_index * column_width }

fn y_of(clerk: Clerk) -> Int { 20 + Int(clerk) * row_height }

fn thread(canister: Canister, record: [Turn]) -> Text {
  var points = List<Text>()
  for at, turn in record {
    if turn.canister() == canister { points.push("{x_of(at)},{y_of(turn.clerk())}") }
  }

  points.join(" ")
}

// Scrolls sideways just far enough to show the current pick, with a column to spare on each side.
fn show_current_pick() {
  if Window.size().0 >= roomy_window { return }
  await next_draw()
  frame = page.rect("#chart") else return
  sheet = page.rect("#chart .sheet") else return
  names = page.rect("#chart .names") else return
  pick = page.rect("#chart .current") else return Window.scroll("chart", 0, 0)

  // These say how far the sheet is scrolled, in pixels. Less than the least would cut off the
  // column after the pick, and more than the most would slide the one before it under the names.
  least_scroll = pick.x + 2.0 * pick.width - frame.width - sheet.x
  most_scroll = pick.x - pick.width - names.width - sheet.x
  present_scroll = frame.x - sheet.x
  left = max(least_scroll, min(present_scroll, most_scroll))
  Window.scroll("chart", left.round().to_int() else panic("a box has no size"), 0)
}

// `position` and the value of `on.seek` are counts of turns played.
pub view Chart(record: [Turn], position: Int, is_playing: Bool, on.seek: Int) {
  live followed = record.get(position - 1)?.canister()
  live width = x_of(record.size)
  live axis = Clerk.all.size * row_height + 20

  task follow_turn {
    restart on position

    loop {
      window_width = Window.size().0
      await show_current_pick()

      // A phone's window changes its height as you scroll, but its width only when it's turned.
      while Window.size().0 == window_width { await Window.wait_for(["resize"]) }
    }
  }

  task follow_replay {
    run while is_playing

    await show_current_pick()
  }

  <section class="panel under" aria-label="Who took what">
    <header>
      <h2>"Who took what"</h2>
      <small class="muted">
        "Pick a parcel to see that turn and its canister's journey. A star marks a seal."
      </small>
    </header>
    <div id="chart" class="scroller">
      <div class="sheet">
        <div class="names" style.flex-grow={lanes_start}>
          <svg viewBox="0 0 {lanes_start} {@axis + 4}" aria-hidden="true">
            for clerk in Clerk.all {
              <g class="lane clerk-{clerk.name}"><text y={y_of(clerk) + 5}>{clerk.title}</text></g>
            }
            <text class="axis" y={@axis}>"Tick"</text>
          </svg>
        </div>
        <svg
          class="plot"
          style.flex-grow={@width - lanes_start}
          viewBox="{lanes_start} 0 {@width - lanes_start} {@axis + 4}"
          role="img"
          aria-label="Every turn, by clerk"
        >
          for clerk in Clerk.all {
            <path class="lane clerk-{clerk.name}" d="M{lanes_start} {y_of(clerk)}H{@width}"/>
          }
          for canister in Canister.all {
            <polyline
              class="thread"
              class.followed={@followed == canister}
              points={thread(canister, record)}
            />
          }
          for at, turn in record key at {
            if record.get(at - 1)?.tick() != turn.tick() {
              <text class="axis tick" x={x_of(at)} y={@axis}>"{turn.tick()}"</text>
            }
            <Pick
              turn={turn}
              won_seal={sealing_turn(kind_of(turn.kept), record)?.kept == turn.kept}
              transform="translate({x_of(at)} {y_of(turn.clerk())})"
              class.on-thread={@followed == turn.canister()}
              class.current={at + 1 == position}
              class.ahead={at >= position}
              on.click={on.seek(at + 1)}
            />
          }
        </svg>
      </div>
    </div>
  </section>
}

// A click on a parcel is only a shortcut, since the replay's slider reaches every turn.
view Pick(turn: Turn, won_seal: Bool, ...g) {
  live kind = kind_of(turn.kept)

  <g class="pick kind-{@kind.name} clerk-{turn.clerk().name}" role="presentation" ...>
    <title>{words.report(turn)}</title>
    <rect x="-10.5" y="-10.5" width="21" height="21" rx="5"/>
    <svg x="-7.5" y="-7.5" width="15" height="15">
      <Icon name={picture(@kind)} width="15" height="15"/>
    </svg>
    if won_seal { <text class="star" x="1" y="-5">"★"</text> }
  </g>
}
