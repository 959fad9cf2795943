// Where the map draws the desks, the pipes and the canisters.
import test_tabs { BrowserTab, css, open_tab }
import ./rules/game { Game }
import ./testing/opening { open_office }
import ./testing/playing { play_greedily, send, wait_for_turn }
import ./testing/reading { shown }
import ./testing/walkthrough { after_moves }

with test_tabs

test "the map shows every desk and canister, and each tube's time" {
  tab = open_tab("/?office=1")
  expect tab.texts(css(".desk .name")) == ["You", "Pip", "Mabel", "Wren", "Otto"]
  expect tab.texts(css(".capsule")) == ["A", "B", "C", "D", "E"]
  for tube in Game(1).network.tubes() {
    expect tab.texts(css(".pipe.clerk-{tube.from.name}.lane-{tube.lane.name} text"))
      == ["{tube.ticks}"]
  }
}

test "a canister is drawn at the mouth of its pipe, and later at the far end" {
  tab = open_office(1)
  send(tab, :letter, :short)
  expect tab.attribute(css(".clerk-you.lane-short .bore"), "d")?.starts_with("M432 456 L432 420")
    == true
  expect tab.attribute(css(".canister-a"), "transform") == "translate(432 434)"
  wait_for_turn(tab)
  expect tab.attribute(css(".clerk-wren.lane-middle .bore"), "d")?.ends_with("480 132 L480 456")
    == true
  expect tab.attribute(css(".canister-d"), "transform") == "translate(480 434)"
}

test "the desk at the head of the queue is lit" {
  tab = open_office(1)
  expect shown(tab, ".desk.busy .name") == "You"
  send(tab, :letter, :short)
  expect shown(tab, ".desk.busy .name") == "Pip"
}

test "later in a game, a journey and a forecast both count from the present tick" {
  tab = after_moves(1)
  send(tab, :letter, :short)
  expect tab.attribute(css(".canister-d"), "transform") == "translate(432 434)"
  expect shown(tab, ".wall-clock, .forecast") == "Tick 4 | Canister C reaches you in 1 tick."
}

test "canisters in one pipe are drawn in the order that they'll be opened" {
  tab = open_office(225)
  play_greedily(tab, count: 5)
  expect shown(tab, ".wall-clock, .mouth.lane-short strong") == "Tick 9 | Otto · 3 ticks"
  expect shown(tab, ".whereabouts strong")
    == "Otto in 2 ticks | Otto in 1 tick | With you | Otto in 2 ticks | You in 1 tick"

  // Your tube to Otto runs to the right, with one step up. So D is last, and B is first.
  expect tab.attribute(css(".clerk-you.lane-short .bore"), "d")
    == "M528 480 L636 480 Q648 480 648 468 L648 468 Q648 456 660 456 L744 456"
  expect ["d", "a", "b"].map(canister => drawn_at(tab, canister))
    == [(601.0, 480.0), (642.0, 478.0), (657.0, 456.0)]
}

// A canister's place on the map, to the nearest unit.
fn drawn_at(tab: BrowserTab, canister: Str) -> (F64, F64) {
  transform = tab.attribute(css(".canister-{canister}"), "transform") else panic("it has no place")
  numbers = transform.replace("translate(", "").replace(")", "").words().list()
  [x, y] = numbers.filter_map(number => number.to_float()) else panic("that isn't a place")
  (x.round(), y.round())
}
