import test_tabs { css, open_tab }
import ./rules/game

with test_tabs

test "the map shows every desk and canister, and each tube's time" {
  tab = open_tab("/?office=1")
  expect tab.texts(css(".desk .name")) == ["You", "Pip", "Mabel", "Wren", "Otto"]
  expect tab.texts(css(".capsule")) == ["A", "B", "C", "D", "E"]
  for tube in game.Game(1).network.tubes() {
    expect tab.texts(css(".pipe.clerk-{tube.from.name}.lane-{tube.lane.name} text"))
      == ["{tube.ticks}"]
  }
}
