// What an office's or a week's link opens, and what the toolbar copies.
import test_tabs { open_blank_tab }
import ./testing/opening { expect_saved, open_saved, open_week }
import ./testing/reading { shown }
import ./testing/saves { greedy_save, office_seven_after }
import ./testing/walkthrough { after_moves }

with test_tabs

test "looking at a friend's office doesn't lose your game, and a bad link is ignored" {
  tab = after_moves(1)
  tab.visit("/?office=77")
  tab.click("No. 77")
  expect tab.copied()?.ends_with("/?office=77") == true
  for address in ["/?office=0", "/?office=tea", "/?office=100000"] {
    tab.visit(address)
    expect shown(tab, ".share, .total") == "No. 1 | 1 point"
  }
}

test "a week's link opens Monday in its first office, and the toolbar copies it" {
  (number, parcels) = each(
    (5, "4 letters | 3 tea tins | 2 books | 1 gem"),
    (19_999, "3 letters | 1 tea tin | 1 book | 2 plants | 3 gems"),
  )
  tab = open_week(number)
  expect shown(tab, ".share, .parcel .count") == "Week {number} · Monday | {parcels}"
  expect shown(tab, ".lane-return_loop small") == "Untouched · 2 left"
  tab.click("Week {number} · Monday")
  expect tab.copied()?.ends_with("/?week={number}") == true
  expect tab.is_visible("Link copied. It gives a friend the same five offices and deals.")
}

test "a bad week number is ignored, a good one beats an office, and neither touches the save" {
  tab = open_blank_tab()
  old_save = `{"office":7,"moves":[{"keep":"letter","lane":"short"},{"keep":"tea","lane":"short"}]}`
  tab.store(:local, "game", old_save)
  for (address, expected) in [
    ("/", "No. 7 | Tick 12"),
    ("/?week=5", "Week 5 · Monday | Tick 0"),
    ("/?week=1", "Week 1 · Monday | Tick 0"),
    ("/?week=0", "No. 7 | Tick 12"),
    ("/?week=20000", "No. 7 | Tick 12"),
    ("/?week=x", "No. 7 | Tick 12"),
    ("/?week=5&office=8", "Week 5 · Monday | Tick 0"),
    ("/?week=5&office=7", "Week 5 · Monday | Tick 0"),
    ("/?week=0&office=8", "No. 8 | Tick 0"),
  ] {
    tab.visit(address)
    expect shown(tab, ".share, .wall-clock") == expected
    expect tab.stored(:local, "game") == old_save
  }
}

test "a link opens your saved week only if it's that week, and never for one of its offices" {
  saved = greedy_save(5, :tuesday, moves: 1)
  tab = open_saved(saved)
  for (address, expected) in [
    ("/?week=5", "Week 5 · Tuesday | 1 parcel | Untouched · 0 left"),
    ("/?week=6", "Week 6 · Monday | 0 parcels | Untouched · 2 left"),
    ("/?office=22", "No. 22 | 0 parcels | Untouched · 2 left"),
    ("/?office=5", "No. 5 | 0 parcels | Untouched · 2 left"),
  ] {
    tab.visit(address)
    expect shown(tab, ".share, .clerk-you .held, .lane-return_loop small") == expected
    expect_saved(tab, saved)
  }
}

test "the same deal again keeps the link that you came by, and a new game drops it" {
  (button, address) = each(("Same deal again", "/?office=7"), ("New game", "/"))
  tab = open_saved(office_seven_after(9))
  tab.visit("/?office=7")
  tab.click(button)
  expect shown(tab, ".clerk-you .held") == "0 parcels" and tab.address() == address
}
