// What the page's tests share: ways into the page, ways around it, and what fits its screen.
import json
import test_tabs { BrowserTab, css, open_blank_tab, role, wait }

import ./rules/logbook { Logbook, Move }
import ./rules/plod { usual_seed }
import ./rules/shelf { Shelf }

const phone_size = (390, 800)

// Saves a week with one ride, as another tab would. A tab that's frozen may not hear of it.
pub fn save(tab: BrowserTab, moves: [Move], seed: u32 = usual_seed, is_heard: Bool = true) {
  save_all(tab, Shelf { first: Logbook { seed, moves } }, is_heard: is_heard)
}

pub fn save_all(tab: BrowserTab, shelf: Shelf, is_heard: Bool = true) {
  tab.store(:local, "ride", json.encode(shelf), is_heard: is_heard)
}

pub fn saved(tab: BrowserTab) -> Shelf { json.decode<Shelf>(tab.stored(:local, "ride") else "\{}") }

// Opens the page on a saved ride.
pub fn resume(moves: [Move], seed: u32 = usual_seed, is_phone: Bool = false) -> BrowserTab {
  resume_all(Shelf { first: Logbook { seed, moves } }, is_phone: is_phone)
}

pub fn resume_all(shelf: Shelf, is_phone: Bool = false) -> BrowserTab {
  tab = blank_tab(is_phone)
  save_all(tab, shelf)
  tab.visit("/")
  tab
}

// Opens an address in another browser, which has nothing saved.
pub fn first_visit(address: Str, is_phone: Bool = false) -> BrowserTab {
  tab = blank_tab(is_phone, browser: "friend")
  tab.set_frame_rate(1)
  tab.visit(address)
  tab
}

// Frames are few, since each has to be drawn.
fn blank_tab(is_phone: Bool, browser: Str = "tab") -> BrowserTab {
  tab = open_blank_tab(browser: browser)
  if is_phone {
    tab.add_touch_screen()
    tab.resize(phone_size.0, phone_size.1)
  }

  tab.set_frame_rate(10)
  tab
}

// From an ending, takes an option that was declined.
pub fn go_back(tab: BrowserTab, label: Str) {
  tab.click(role(:tab, "Your turnings"))
  tab.click(css(".turnings button", text: label))
  wait(1s)
}

pub fn take_first_open_option(tab: BrowserTab) {
  tab.click(css(".option", showing: tab.texts(css(".option:enabled span"))[0]))
}

// Plods by the page's own buttons, from the beat `from` to the ending. `after_choice` is called
// while each choice's entry is on the screen.
pub fn plod_through(
  tab: BrowserTab,
  from: Int = 0,
  swaps: [Int] = [],
  after_choice: fn(BrowserTab) = check_nothing,
) {
  for beat in from..28 {
    match beat % 4 {
      0 | 1 => {
        take_first_open_option(tab)
        after_choice(tab)
        if beat % 4 == 0 { go_on(tab, "Ride on") }
      }
      2 => go_on(tab, "Make camp")
      else => {
        tab.click(if swaps.has(beat / 4 + 1) { "Swap places" } else { "Just talk" })
        go_on(tab, if beat < 27 { "Break camp" } else { "Ride in" })
      }
    }
  }
}

pub fn check_nothing(_tab: BrowserTab) {}

// The first wait keeps the press from being taken for a double click, and the second is the ride.
fn go_on(tab: BrowserTab, button: Str) {
  wait(1s)
  tab.click(button)
  wait(3s)
}

// The name of each button that can be pressed now, unless several have that name.
pub fn buttons(tab: BrowserTab) -> List<Text> {
  names = tab.screen().split('[').list()[1..].map(rest => "{rest.cut(']').0.cut(':').0}")
  names.filter(name => tab.count(name) == 1 and tab.is_enabled(name))
}

// A thing in a pack, which at camp is a button. `pack` selects the part of the page that it's in.
pub fn thing_in(pack: Str, label: Str) -> Text { css("{pack} .things [data-tip]", text: label) }

// Whether all of an element is in a window of this size, with no scrolling.
pub fn is_on_screen(tab: BrowserTab, target: Str, size: (Int, Int) = phone_size) -> Bool {
  box = tab.bounding_box(target)
  is_within(box.x, box.width, size.0) and is_within(box.y, box.height, size.1)
}

// Whether something matches, and neither it, nor what's in it, nor the page is wider than a phone.
pub fn fits_phone_width(tab: BrowserTab, target: Str) -> Bool {
  boxes = tab.bounding_boxes(target)
  not boxes.is_empty()
    and boxes.all(box => is_within(box.x, box.width, phone_size.0))
    and not tab.overflows_horizontally(target)
    and not tab.overflows_horizontally(css("html"))
}

fn is_within(start: F64, length: F64, room: Int) -> Bool {
  start >= 0.0 and start + length <= F64(room)
}
