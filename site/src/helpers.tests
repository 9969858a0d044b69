// Ways into the page, for its tests.
import json
import test_tabs { BrowserTab, css, open_blank_tab, role, wait }

import ./rules/logbook { Logbook, Move }
import ./rules/plod { usual_seed }
import ./rules/shelf { Shelf }

// Saves a week with one ride, as another tab would. A tab that's frozen may not hear of it.
pub fn save(tab: BrowserTab, moves: [Move], seed: u32 = usual_seed, is_heard: Bool = true) {
  save_all(tab, Shelf { first: Logbook { seed, moves } }, is_heard: is_heard)
}

pub fn save_all(tab: BrowserTab, shelf: Shelf, is_heard: Bool = true) {
  tab.store(:local, "ride", json.encode(shelf), is_heard: is_heard)
}

pub fn saved(tab: BrowserTab) -> Shelf { json.decode<Shelf>(tab.stored(:local, "ride") else "\{}") }

// Opens the page on a saved ride.
pub fn resume(moves: [Move], seed: u32 = usual_seed, is_phone: Bool = false) -> BrowserTab {
  resume_all(Shelf { first: Logbook { seed, moves } }, is_phone: is_phone)
}

pub fn resume_all(shelf: Shelf, is_phone: Bool = false) -> BrowserTab {
  tab = blank_tab(is_phone)
  save_all(tab, shelf)
  tab.visit("/")
  tab
}

// Opens an address in another browser, which has nothing saved.
pub fn first_visit(address: Str, is_phone: Bool = false) -> BrowserTab {
  tab = blank_tab(is_phone, browser: "friend")
  tab.set_frame_rate(1)
  tab.visit(address)
  tab
}

// Frames are few, since each has to be drawn.
fn blank_tab(is_phone: Bool, browser: Str = "tab") -> BrowserTab {
  tab = open_blank_tab(browser: browser)
  if is_phone {
    tab.add_touch_screen()
    tab.resize(390, 800)
  }

  tab.set_frame_rate(10)
  tab
}

// From an ending, takes an option that was declined.
pub fn go_back(tab: BrowserTab, label: Str) {
  tab.click(role(:tab, "Your turnings"))
  tab.click(css(".turnings button", text: label))
  wait(1s)
}

pub fn is_on_phone_screen(tab: BrowserTab, target: Str) -> Bool {
  box = tab.bounding_box(target)
  box.x >= 0.0 and box.y >= 0.0 and box.x + box.width <= 390.0 and box.y + box.height <= 800.0
}

// The name of each button that can be pressed now, unless several have that name.
pub fn buttons(tab: BrowserTab) -> List<Text> {
  names = tab.screen().split('[').list()[1..].map(rest => "{rest.cut(']').0.cut(':').0}")
  names.filter(name => tab.count(name) == 1 and tab.is_enabled(name))
}
