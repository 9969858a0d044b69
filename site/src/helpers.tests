// Ways into the page, for its tests.
import json
import test_tabs { BrowserTab, css, open_blank_tab, role, wait }

import ./rules/hindsight
import ./rules/life { Deal }
import ./rules/logbook { Logbook, Move, play }
import ./rules/shelf { Shelf }
import ./stories/book

// Week 30 is clear, rain, frost, heat, dust, storm and wind. It opens with the calf and the
// postman.
pub const week: u32 = 30

// Saves one ride, as another tab would have before there were several. A tab that's frozen may not
// hear of it.
pub fn save(tab: BrowserTab, moves: [Move], seed: u32 = week, is_heard: Bool = true) {
  text = "\{\"logbook\":{json.encode(Logbook { seed, moves })}}"
  tab.store(:local, "ride", text, is_heard: is_heard)
}

pub fn save_all(tab: BrowserTab, shelf: Shelf, is_heard: Bool = true) {
  tab.store(:local, "ride", json.encode(shelf), is_heard: is_heard)
}

// Opens the page on a saved ride.
pub fn resume(moves: [Move], seed: u32 = week, is_phone: Bool = false) -> BrowserTab {
  tab = blank_tab(is_phone)
  save(tab, moves, seed: seed)
  tab.visit("/")
  tab
}

pub fn resume_all(shelf: Shelf, is_phone: Bool = false) -> BrowserTab {
  tab = blank_tab(is_phone)
  save_all(tab, shelf)
  tab.visit("/")
  tab
}

// Opens an address in another browser, which has nothing saved.
pub fn first_visit(address: Str, is_phone: Bool = false) -> BrowserTab {
  tab = blank_tab(is_phone, browser: "friend")
  tab.set_frame_rate(1)
  tab.visit(address)
  tab
}

// Frames are few, since each has to be drawn.
fn blank_tab(is_phone: Bool, browser: Str = "tab") -> BrowserTab {
  tab = open_blank_tab(browser: browser)
  if is_phone {
    tab.add_touch_screen()
    tab.resize(390, 800)
  }

  tab.set_frame_rate(10)
  tab
}

// From an ending, takes an option that was declined.
pub fn go_back(tab: BrowserTab, label: Str) {
  tab.click(role(:tab, "Your turnings"))
  tab.click(css(".turnings button", text: label))
  wait(1s)
}

pub fn is_on_phone_screen(tab: BrowserTab, target: Str) -> Bool {
  box = tab.bounding_box(target)
  box.x >= 0.0 and box.y >= 0.0 and box.x + box.width <= 390.0 and box.y + box.height <= 800.0
}

// The name of each button that can be pressed now, unless several have that name.
pub fn buttons(tab: BrowserTab) -> List<Text> {
  names = tab.screen().split('[').list()[1..].map(rest => "{rest.cut(']').0.cut(':').0}")
  names.filter(name => tab.count(name) == 1 and tab.is_enabled(name))
}

// The moves up to a beat, by the first open option each time. You just talk at camp, but for the
// nights in `swaps`, which count from 1.
pub fn plod(beat: Int, seed: u32 = week, swaps: [Int] = []) -> List<Move> {
  plod_on(Logbook { seed }, beat, swaps: swaps).moves
}

// The same, from wherever a ride has got to.
pub fn plod_on(log: Logbook, beat: Int = 28, swaps: [Int] = []) -> Logbook {
  var ride = log.replay(), moves = log.moves
  while ride.beat < beat {
    deal: Deal = if swaps.has(ride.beat / 4 + 1) { :swap } else { :talk }
    for move in [Move.choose(0), :choose(1), :choose(2), :make_camp, :meet(deal)] {
      if not play(edit ride, move) { continue }
      moves.push(move)
      break
    }
  }

  Logbook { ..log, moves }
}

pub fn plodded(seed: u32 = week) -> Logbook { plod_on(Logbook { seed }) }

// Goes back to a beat of ride number `from`, and takes the option that has this label.
pub fn turned(log: Logbook, beat: Int, label: Str, from: Int = 1) -> Logbook {
  choice = hindsight.choices(log.replay())[beat] else panic("there's no scene at that beat")
  option = book.scenes[choice.scene].options.find_where(it => it.label == label)
    else panic("the scene has no such option")
  log.gone_back(from, beat, option) else panic("that option wasn't declined")
}

// Week 30, then back to the yellow dog, and from that ride back to the peddler. Ride 3 is open.
pub fn three_rides() -> Shelf {
  second = plod_on(turned(plodded(), 13, "Follow her tracks backward"))
  third = plod_on(turned(second, 21, "Cut cards with him: water against the fiddle", from: 2))
  Shelf { first: plodded(), later: [second, third], open: 3 }
}
