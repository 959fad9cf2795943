// What the tubes say of their ways back, and which pipes are lit.
import random
import test_tabs { becomes_true, css }
import ./rules/network { Lane }
import ./rules/parcels { Kind }
import ./rules/turns { Move }
import ./testing/opening { open_office }
import ./testing/playing { make_moves, send, wait_for_turn }
import ./testing/reading { lit, shown }

with test_tabs

fn down_short_tube(kinds: [Kind]) -> List<Move> { kinds.map(keep => Move { keep, lane: :short }) }

test "a single parcel won't come back from a rival, but can still be sent" {
  tab = open_office(3)
  make_moves(tab, down_short_tube([:tea, :letter, :letter, :letter, :letter, :tea]))
  expect shown(tab, ".wall-clock, .tray h2") == "Tick 19 | Canister E is at your desk"
  expect shown(tab, ".parcel .count") == "1 tea tin | 1 plant"
  expect shown(tab, ".mouth small")
    == "Won't come back | Won't come back | Won't come back | Untouched · 2 left"
  tab.hover(css(".mouth", showing: "Pip"))
  expect lit(tab) == "You → Pip: 1 tick"
  tab.hover(css(".mouth", showing: "Loop"))
  expect lit(tab) == "You → You: 9 ticks"

  send(tab, :tea, :short)
  wait_for_turn(tab)
  expect shown(tab, ".whereabouts:last-child strong") == "With Pip"

  // A has reached you on the same tick, and is ahead of E in the queue.
  send(tab, :tea, :short)
  expect becomes_true(10s, () => shown(tab, ".emptied .tag") == "E")
  expect shown(tab, ".wall-clock") == "Tick 20"
}

test "three parcels outlast two rivals, but two need a way past one" {
  tab = open_office(1)
  make_moves(tab, down_short_tube([:letter, :letter, :letter, :tea, :tea]))
  expect shown(tab, ".wall-clock, .tray h2") == "Tick 24 | Canister C is at your desk"
  expect tab.is_visible("Send the other 3 down a tube")
  expect shown(tab, ".mouth small")
    == "Back in 7 at best | Back in 8 at best | Back in 7 at best | Untouched · 2 left"

  send(tab, :tea, :short)
  wait_for_turn(tab)

  // With D's last parcel there's nothing to send, so the map shows no way back either.
  tab.hover(css(".pipe.clerk-you.lane-middle text"))
  expect lit(tab) == "You → Mabel: 3 ticks"
  tab.click("Keep it")
  wait_for_turn(tab)

  expect shown(tab, ".wall-clock, .tray h2") == "Tick 30 | Canister E is at your desk"
  expect tab.is_visible("Send the other 2 down a tube")
  expect shown(tab, ".mouth small")
    == "Won't come back | Back in 8 at best | Back in 8 at best | Untouched · 2 left"
  tab.hover(css(".mouth", showing: "Wren"))
  expect lit(tab) == "You → Wren: 4 ticks | Wren → You: 4 ticks"
}

test "the tray, the map and the keyboard's focus all light a slower way past fewer rivals" {
  tab = open_office(14)
  make_moves(tab, [
    Move { keep: :gem, lane: :return_loop },
    Move { keep: :gem, lane: :short },
    Move { keep: :gem, lane: :long },
    Move { keep: :plant, lane: :return_loop },
    Move { keep: :gem, lane: :long },
  ])
  expect shown(tab, ".wall-clock, .tray h2") == "Tick 18 | Canister E is at your desk"
  expect tab.is_visible("Send the other 3 down a tube")
  expect shown(tab, ".mouth small")
    == "Back in 6 at best | Back in 6 at best | Back in 10 at best | Untouched · 0 left"

  way = "You → Mabel: 5 ticks | Mabel → Otto: 4 ticks | Otto → You: 1 tick"
  tab.hover(css(".mouth", showing: "Mabel"))
  expect lit(tab) == way
  tab.hover(css(".pipe.clerk-you.lane-long text"))
  expect lit(tab) == way
  tab.hover(css("h1"))
  expect lit(tab) == ""
  tab.focus(css(".mouth", showing: "Mabel"))
  expect lit(tab) == way
}

test "of two equally quick ways, the one past fewer rivals is lit" {
  // The way by Otto, Wren and Mabel also takes 2 + 1 + 1 + 3 ticks.
  tab = open_office(232)
  expect shown(tab, ".mouth.lane-short small") == "Back in 7 at best"
  tab.hover(css(".mouth.lane-short"))
  expect lit(tab) == "You → Otto: 2 ticks | Pip → You: 2 ticks | Otto → Pip: 3 ticks"
}

test "a tube stays lit while it has the focus or the pointer, whichever the other does" {
  tab = open_office(7)
  mabels = "You → Mabel: 4 ticks | Mabel → Wren: 1 tick | Wren → You: 3 ticks"
  pips = "You → Pip: 1 tick | Pip → You: 3 ticks"
  tab.focus(css(".mouth", showing: "Mabel"))
  expect lit(tab) == mabels
  tab.hover(css(".mouth", showing: "Pip"))
  expect lit(tab) == pips
  for place in ["h1", ".pipe.clerk-otto.lane-return_loop text", "h1"] {
    tab.hover(css(place))
    expect lit(tab) == mabels
  }

  tab.hover(css(".mouth", showing: "Pip"))
  tab.focus("Rules")
  expect lit(tab) == pips
}

type Step =
  | point_at_tube(Lane)
  | point_at_pipe(Lane)
  | point_at_rival
  | point_away
  | focus(Lane)
  | focus_away

// In office 7, what each of your tubes lights on your first turn.
table way_of(lane: Lane?) -> Str {
  none               => ""
  some(:short)       => "You → Pip: 1 tick | Pip → You: 3 ticks"
  some(:middle)      => "You → Mabel: 4 ticks | Mabel → Wren: 1 tick | Wren → You: 3 ticks"
  some(:long)        => "You → Wren: 5 ticks | Wren → You: 3 ticks"
  some(:return_loop) => "You → You: 8 ticks"
}

table place_of(step: Step) -> Text {
  :point_at_tube(lane) or :focus(lane) => css(".mouth.lane-{lane.name}")
  :point_at_pipe(lane)                 => css(".pipe.clerk-you.lane-{lane.name} text")
  :point_at_rival                      => css(".pipe.clerk-otto.lane-return_loop text")
  :point_away                          => css("h1")
  :focus_away                          => "Rules"
}

test "of the tubes that have the pointer and the focus, the one that got it last is lit" {
  set_time_limit(120s)
  choices = Lane.all.flat_map(lane => [
    Step.point_at_tube(lane),
    :point_at_pipe(lane),
    :focus(lane),
  ]) + [Step.point_at_rival, :point_away, :focus_away, :focus_away]
  var rng = random.new(each(0..4))
  steps = List.filled_by(80, _ => choices[rng.below(choices.size)])
  tab = open_office(7)

  // The steps that put the pointer and the focus where they are, oldest first.
  var standing = List<Step>()
  for step in steps {
    is_focus = step is :focus(_) | :focus_away
    if is_focus { tab.focus(place_of(step)) } else { tab.hover(place_of(step)) }
    if not standing.has(step) {
      standing.retain(earlier => (earlier is :focus(_) | :focus_away) != is_focus)
      standing.push(step)
    }

    lanes = standing.filter_map(it => match it {
      :point_at_tube(lane) | :point_at_pipe(lane) | :focus(lane) => some(lane)
      else => none
    })

    expect lit(tab) == way_of(lanes.last())
  }
}

test "after a move, a button that has gone isn't lit again, but a pipe that's still pointed at is" {
  tab = open_office(7)
  (pointed, is_still_there) =
    each((Step.point_at_tube(:short), false), (Step.point_at_pipe(:short), true))
  tab.focus(place_of(:focus(:middle)))
  tab.hover(place_of(pointed))
  for key in ["c", "1"] { tab.press(key) }
  if not is_still_there { tab.hover(css("h1")) }
  wait_for_turn(tab)
  expect lit(tab) == ""
  tab.focus(place_of(:focus(:long)))
  tab.focus("Rules")
  expect lit(tab).starts_with("You → Pip") == is_still_there and (lit(tab) != "") == is_still_there
}

test "pointing at a tube lights its quickest way back" {
  tab = open_office(1)
  tab.hover(css(".mouth.lane-long"))
  expect tab.count(css(".pipe.lit")) == 3
  expect shown(tab, ".lit.clerk-wren text, .lit.clerk-otto text, .lit.clerk-you text")
    == "1 | 2 | 4"
}
