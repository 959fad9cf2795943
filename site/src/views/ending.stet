// The end of a game: the scores, and a replay with every parcel face up.
import icons { Icon }
import ../map/floor_plan { FloorPlan }
import ../pace
import ../rules/game { Game }
import ../rules/network { Clerk }
import ../rules/replay
import ../rules/standings { standings }
import ./chart { Chart }
import ./chips
import ./office_map { OfficeMap }
import ./parcel { Tokens }
import ./results { Results }
import ./words

const reading_time = 1100ms

pub view Ending(
  office: Int,
  played: Game,
  plan: FloorPlan,
  takes_focus: Bool = true,
  children: view() = view() {},
) {
  var shown = played
  var is_playing = false
  live record = played.turns
  live position = @shown.turns.size
  live latest = @shown.turns.last_items(1).list()

  task roll {
    run while @is_playing

    while not @shown.is_over() {
      while @shown.waiting() is none {
        await pace.glide()
        @shown.tick()
      }

      replay.follow(edit @shown, @record)
      if not @shown.is_over() { await pace.linger(reading_time) }
    }

    @is_playing = false
  }

  fn seek(count: Int) {
    @is_playing = false
    @shown = replay.after_turns(count, office, played)
    pace.rewind()
  }

  fn play_or_pause() {
    if @shown.is_over() { seek(0) }
    @is_playing = not @is_playing
  }

  <div class="office ended">
    <OfficeMap
      game={@shown}
      plan={plan}
      progress={pace.progress}
      ledges={Clerk.all.map(clerk => chips.revealed(@shown.cards_at(:held_by(clerk))))}
      route={@latest.filter_map(turn => turn.tube)}
    />
    <div class="beside">
      <Results standings={standings(played)} takes_focus={takes_focus}>children()</Results>
      <section class="panel replay" aria-label="Replay">
        <h2>"Replay"</h2>
        <div class="controls">
          <button class="play" on.click={play_or_pause()}>
            if @is_playing {
              <Icon name={icons.pause}/>"Pause"
            } else {
              <Icon name={icons.play}/>"Watch"
            }
          </button>
          <button
            class="icon"
            aria-label="Previous turn"
            disabled={@position == 0}
            on.click={seek(@position - 1)}
          >
            <Icon name={icons.chevron_left}/>
          </button>
          <input
            type="range"
            aria-label="Turn"
            min="0"
            max={@record.size}
            value={@position}
            on.input={seek(value)}
          />
          <button
            class="icon"
            aria-label="Next turn"
            disabled={@shown.is_over()}
            on.click={seek(@position + 1)}
          >
            <Icon name={icons.chevron_right}/>
          </button>
        </div>
        <div class="caption" role="status">
          <h3>"Turn {@position} of {@record.size}"</h3>
          if @latest.first() is some(turn) {
            <p>{words.report(turn)}</p>
            if turn.tube is not none {
              <div class="muted">"Passed over: " <Tokens cards={turn.leftovers()}/></div>
            }
          } else {
            <p>"Each clerk is dealt a canister."</p>
          }
        </div>
      </section>
    </div>
    <Chart record={@record} position={@position} is_playing={@is_playing} on.seek={seek(value)}/>
  </div>
}
