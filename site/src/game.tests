// One ride in several tabs, and the formats that it's saved in.
import json
import test_tabs { BrowserTab, css, open_tab, role, wait }

import ./helpers { buttons, resume, resume_all, save, saved }
import ./rules/plod { one_ride, plod, plod_on, plodded, two_rides, usual_seed }

with test_tabs

test "a question about giving up one week goes away when another tab begins the next" {
  first = resume(plod(28))
  first.click("Start over")
  expect first.is_visible("Give up this ride?")

  second = open_tab("/")
  second.set_frame_rate(2)
  second.click("Ride this week again")
  second.click("Erase this week")
  wait(3s)
  expect not first.is_visible("Give up this ride?")
  expect first.is_visible("A calf in the wire") and second.is_visible("A calf in the wire")
}

test "a question about riding again is dropped when another tab moves" {
  name = each("Ride another week", "Ride this week again")
  tab = resume(plod(28))
  tab.click(name)
  expect tab.is_visible("{name}?")

  // The other tab has finished a week too, so this one stays on the ending.
  save(tab, plod(28, seed: 9), seed: 9)
  wait(1s)
  expect tab.count(css("dialog")) == 0
  expect tab.is_visible("You set out alone, and 23 of you came in.")
}

test "a journal that was open on one ride doesn't open by itself on the next" {
  tab = resume(plod(5))
  tab.click("Journal")
  expect tab.count(role(:dialog)) == 1

  tab.store(:local, "ride", "\{}")
  wait(1s)
  tab.click("Saddle up")
  expect tab.count(role(:dialog)) == 0
}

test "a hovered trail is forgotten when another tab ends a week with fewer riders" {
  // This is where rider 23's trail ends. The other week has no such rider.
  tab = resume(plod(28))
  wait(500ms)
  tab.point_at(css("#map"), 1040.0, 282.0)
  expect tab.texts(css("figcaption em")) == ["That's the one who saved the apricot stones."]

  save(tab, plod(28, seed: 9), seed: 9)
  expect tab.is_visible("You set out alone, and 23 of you came in.")
  expect tab.texts(css("figcaption em")) == ["Pick any trail to read its journal."]
}

test "whatever was pressed, a tab that takes in another ride shows just what a new tab would" {
  set_time_limit(120s)

  // A scene, an afternoon's aftermath, a camp with a gate, and the end of the week.
  moment = each(0, 2, 7, 28)
  tab = resume(plod(moment, seed: 29), seed: 29)
  tab.set_frame_rate(1)
  fresh = tab.screen()

  save(tab, plod(moment))
  for name in buttons(tab) {
    save(tab, plod(moment))
    wait(1s)
    tab.click(name)
    save(tab, plod(moment, seed: 29), seed: 29)
    expect (name, tab.screen()) == (name, fresh)
  }
}

test "a choice in a tab that has fallen six days behind catches it up, and loses nothing" {
  tab = resume([])
  save(tab, plod(24), is_heard: false)
  tab.click("Wrestle it free")
  expect tab.texts(css(".story :is(.eyebrow, h2)"))
    == ["Day 7 · morning · Hard wind", "Fire in the grass"]

  tab.reload()
  expect tab.texts(css(".eyebrow")) == ["Day 7 · morning · Hard wind"]
}

test "no button replaces a saved ride that its tab hasn't seen" {
  set_time_limit(120s)

  // None is the title screen.
  moment: Int? = each(none, 0, 2, 7, 28)
  yes = css("dialog.confirm .danger")
  tab = resume([])
  tab.set_frame_rate(1)
  go_to(tab, moment)
  for name in buttons(tab) {
    go_to(tab, moment)
    wait(1s)
    save(tab, plod(13, seed: 29), seed: 29, is_heard: false)
    unseen = tab.stored(:local, "ride")
    tab.click(name)
    if tab.is_visible(yes) { tab.click(yes) }
    expect (name, tab.stored(:local, "ride")) == (name, unseen)
  }
}

test "no button erases a finished week by itself, or when its question is declined" {
  set_time_limit(120s)
  tab = resume(plod(28))
  tab.set_frame_rate(1)
  finished = tab.stored(:local, "ride")

  // The ending opens beside the one who walked, and their way is a second ride.
  both = two_rides(1, "Put him on your horse and walk", until: 2)
  for name in buttons(tab) {
    go_to(tab, 28)
    wait(1s)
    tab.click(name)
    tab.press("escape")
    expected = if name == "Ride their way" { some(json.encode(both)) } else { copy finished }
    expect (name, tab.stored(:local, "ride")) == (name, expected)
  }
}

// Goes by way of another ride, so that the tab starts afresh even if it was there already.
fn go_to(tab: BrowserTab, moment: Int?) {
  save(tab, plod(1))
  if moment is some(it) { save(tab, plod(it)) } else { tab.store(:local, "ride", none) }
}

test "the helpers save just what the page does" {
  tab = resume([])
  tab.click("Wrestle it free")
  written = tab.stored(:local, "ride")
  save(tab, [:choose(1)])
  expect tab.stored(:local, "ride") == written
  expect written == `{"logbook":{"seed":30,"moves":[{"choose":1}]},"later":[],"open":1}`
}

// Before there was any going back, the page saved one logbook and nothing else.
fn save_in_old_format(tab: BrowserTab, log: Logbook, is_heard: Bool = true) {
  tab.store(:local, "ride", "\{\"logbook\":{json.encode(log)}}", is_heard: is_heard)
}

fn resume_old_format(log: Logbook) -> BrowserTab {
  tab = resume_all(Shelf {})
  save_in_old_format(tab, log)
  tab.reload()
  tab
}

test "a save in the old one-ride format shows just what today's does, heard of or opened" {
  set_time_limit(120s)

  // This ride has a trade and a swap, and is stopped at each kind of screen.
  traded = Logbook { seed: usual_seed, moves: plod(3) + [:meet(:trade(:watch, :rope))] }
  log = plod_on(traded, swaps: [2]).up_to(each(0, 2, 7, 9, 28))
  tab = resume(log.moves)
  expected = tab.screen()

  tab.store(:local, "ride", none)
  expect tab.is_visible("Saddle up")
  save_in_old_format(tab, log)
  expect tab.screen() == expected
  tab.reload()
  expect tab.screen() == expected
}

test "a save in the old one-ride format is ridden on, and gone back from, as ride 1" {
  (moment, button, after) = each(
    (0, "Cut the Company's wire", one_ride(until: 1)),
    (2, "Make camp", one_ride(until: 3)),
    (7, "Just talk", one_ride(until: 8)),
    (28, "Ride their way", two_rides(1, "Put him on your horse and walk", until: 2)),
  )
  tab = resume_old_format(plodded(beat: moment))
  tab.click(button)
  expect tab.stored(:local, "ride") == json.encode(after)
}

test "a save in the old one-ride format is left as it is by a no, and erased by a yes" {
  (address, button) =
    each(("/", "Start over"), ("/", "Ride another week"), ("/?week=0", "Saddle up"))
  tab = resume_old_format(plodded())
  before = tab.stored(:local, "ride")
  tab.visit(address)
  tab.click(button)
  tab.press("escape")
  expect tab.stored(:local, "ride") == before

  wait(1s)
  tab.click(role(:button, button))
  tab.click(css("dialog .danger"))
  expect saved(tab).count() == Int(button != "Start over")
  expect (saved(tab).first?.moves else []).is_empty()
}

test "a save in the old one-ride format isn't written over by a tab that hasn't seen it" {
  tab = resume([])
  save_in_old_format(tab, plodded(beat: 24), is_heard: false)
  unseen = tab.stored(:local, "ride")
  tab.click("Wrestle it free")
  expect tab.stored(:local, "ride") == unseen and tab.is_visible("Fire in the grass")
}
