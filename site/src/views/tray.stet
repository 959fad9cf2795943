// Your desk's tray, where you open a canister, keep a parcel and choose a tube.
import icons { Icon }
import ../choice
import ../rules/network { Tube, travel_time }
import ../rules/parcels { Card, Kind, count_of, kind_of }
import ../rules/standings
import ../rules/turns { Opening }
import ../session
import ./parcel { picture }
import ./portrait { Portrait }
import ./words

pub view Tray() {
  <section
    class="panel tray"
    class.open={session.notes.open is not none}
    tabindex="-1"
    aria-label="Your tray"
  >
    <div role="status">
      <h2>{words.headline(session.game)}</h2>
      <p class="news">{words.news(session.notes)}</p>
    </div>
    if session.notes.open is some(opening) {
      <Hand opening={opening} key={session.game.turns.size}/>
    } else {
      <div class="waiting">
        <div class="whoosh"></div>
        <p class="forecast">{words.forecast(session.game)}</p>
      </div>
    }
  </section>
}

view Hand(opening: Opening) {
  <h3>"Keep one parcel"</h3>
  <div class="hand">
    for kind in Kind.all {
      card = opening.cards.first_where(it => kind_of(it) == kind) else continue
      <Stack card={card} count={count_of(kind, opening.cards)}/>
    }
  </div>
  if opening.cards.size == 1 {
    <h3>"It's the last one, so it's yours"</h3>
    <button class="primary" on.click={session.keep_last()}>"Keep it"</button>
  } else {
    <h3>"Send the other {opening.cards.size - 1} down a tube"</h3>
    <div class="mouths" class.ready={choice.picked is not none}>
      for tube in session.game.network.tubes_from(:you) key tube.lane { <Mouth tube={tube}/> }
    </div>
  }
}

// All the cards of one kind, with `card` on top.
view Stack(card: Card, count: Int) {
  live kind = kind_of(card)
  live gain = words.signed(standings.gain_for(:you, card, session.game))

  <button
    class="plain parcel kind-{@kind.name} depth-{min(count, 3)}"
    aria-label="Keep a {@kind.one}"
    aria-description="{@gain} points. There are {count} here."
    aria-pressed={choice.picked == @kind}
    on.click={session.choose(@kind)}
  >
    <span class="gain" class.loss={@gain.starts_with("−")}>{@gain}</span>
    if standings.would_win_seal(:you, @kind, session.game) {
      <span class="seal" data-tip="This wins the seal">"★"</span>
    }
    <span class="stamp"><Icon name={picture(@kind)}/></span>
    <span class="count">{@kind.counted(count)}</span>
  </button>
}

view Mouth(tube: Tube) {
  live is_loop = tube.lane == :return_loop
  live loops = session.notes.loops_left()
  live way_back = session.game.way_back(tube.lane)

  <button
    class="plain mouth lane-{tube.lane.name}"
    disabled={@is_loop and @loops == 0}
    on.click={session.send(tube.lane)}
    on.pointerenter={choice.aim(:tray_pointer, tube.lane)}
    on.pointerleave={choice.aim(:tray_pointer, none)}
    on.focus={choice.aim(:focus, tube.lane)}
    on.blur={choice.aim(:focus, none)}
  >
    <Portrait clerk={tube.to}/>
    <span>
      <strong>"{if @is_loop { "Loop" } else { tube.to.title }} · {words.ticks(tube.ticks)}"</strong>
      <small>
        if @is_loop {
          "Untouched · {@loops} left"
        } else if @way_back is some(way) {
          "Back in {travel_time(way)} at best"
        } else {
          "Won't come back"
        }
      </small>
    </span>
  </button>
}
