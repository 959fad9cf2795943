// Opens the page for a test, and reads and writes its save.
import json
import test_tabs { BrowserTab, open_blank_tab }
import ../rules/saved { SavedGame }

// A phone has a touch screen of 390 by 664.
pub fn open_page(address: Str, saved: SavedGame? = none, on_phone: Bool = false) -> BrowserTab {
  tab = open_blank_tab()
  if on_phone {
    tab.add_touch_screen()
    tab.resize(390, 664)
  }

  if saved is some(game) { store_save(tab, game) }
  tab.visit(address)
  tab
}

// With fewer frames, the rivals' turns are much quicker to test. The next three tabs have this.
pub fn skip_frames(tab: BrowserTab) { tab.set_frame_rate(4) }

pub fn open_office(number: Int) -> BrowserTab { open_to_play("/?office={number}", none) }

pub fn open_week(number: Int) -> BrowserTab { open_to_play("/?week={number}", none) }

pub fn open_saved(game: SavedGame) -> BrowserTab { open_to_play("/", game) }

fn open_to_play(address: Str, saved: SavedGame?) -> BrowserTab {
  tab = open_page(address, saved: saved)
  skip_frames(tab)
  tab
}

// An open page takes this for another tab's save. One that was frozen wouldn't have heard of it.
pub fn store_save(tab: BrowserTab, game: SavedGame, is_heard: Bool = true) {
  tab.store(:local, "game", json.encode(game), is_heard: is_heard)
}

pub fn expect_saved(tab: BrowserTab, game: SavedGame) {
  expect tab.stored(:local, "game") == json.encode(game)
}
