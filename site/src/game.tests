// One ride, in several tabs.
import json
import test_tabs { BrowserTab, css, open_tab, role, wait }

import ./helpers { buttons, resume, save }
import ./rules/plod { plod, two_rides }

with test_tabs

test "a question about giving up one week goes away when another tab begins the next" {
  first = resume(plod(28))
  first.click("Start over")
  expect first.is_visible("Give up this ride?")

  second = open_tab("/")
  second.set_frame_rate(2)
  second.click("Ride this week again")
  second.click("Erase this week")
  wait(3s)
  expect not first.is_visible("Give up this ride?")
  expect first.is_visible("A calf in the wire") and second.is_visible("A calf in the wire")
}

test "a question about riding again is dropped when another tab moves" {
  name = each("Ride another week", "Ride this week again")
  tab = resume(plod(28))
  tab.click(name)
  expect tab.is_visible("{name}?")

  // The other tab has finished a week too, so this one stays on the ending.
  save(tab, plod(28, seed: 9), seed: 9)
  wait(1s)
  expect tab.count(css("dialog")) == 0
  expect tab.is_visible("You set out alone, and 23 of you came in.")
}

test "a journal that was open on one ride doesn't open by itself on the next" {
  tab = resume(plod(5))
  tab.click("Journal")
  expect tab.count(role(:dialog)) == 1

  tab.store(:local, "ride", "\{}")
  wait(1s)
  tab.click("Saddle up")
  expect tab.count(role(:dialog)) == 0
}

test "a hovered trail is forgotten when another tab ends a week with fewer riders" {
  // This is where rider 23's trail ends. The other week has no such rider.
  tab = resume(plod(28))
  wait(500ms)
  tab.point_at(css("#map"), 1040.0, 282.0)
  expect tab.texts(css("figcaption em")) == ["That's the one who saved the apricot stones."]

  save(tab, plod(28, seed: 9), seed: 9)
  expect tab.is_visible("You set out alone, and 23 of you came in.")
  expect tab.texts(css("figcaption em")) == ["Pick any trail to read its journal."]
}

test "whatever was pressed, a tab that takes in another ride shows just what a new tab would" {
  set_time_limit(120s)

  // A scene, an afternoon's aftermath, a camp with a gate, and the end of the week.
  moment = each(0, 2, 7, 28)
  tab = resume(plod(moment, seed: 29), seed: 29)
  tab.set_frame_rate(1)
  fresh = tab.screen()

  save(tab, plod(moment))
  for name in buttons(tab) {
    save(tab, plod(moment))
    wait(1s)
    tab.click(name)
    save(tab, plod(moment, seed: 29), seed: 29)
    expect (name, tab.screen()) == (name, fresh)
  }
}

test "a choice in a tab that has fallen six days behind catches it up, and loses nothing" {
  tab = resume([])
  save(tab, plod(24), is_heard: false)
  tab.click("Wrestle it free")
  expect tab.texts(css(".story :is(.eyebrow, h2)"))
    == ["Day 7 · morning · Hard wind", "Fire in the grass"]

  tab.reload()
  expect tab.texts(css(".eyebrow")) == ["Day 7 · morning · Hard wind"]
}

test "no button replaces a saved ride that its tab hasn't seen" {
  set_time_limit(120s)

  // None is the title screen.
  moment: Int? = each(none, 0, 2, 7, 28)
  yes = css("dialog.confirm .danger")
  tab = resume([])
  tab.set_frame_rate(1)
  go_to(tab, moment)
  for name in buttons(tab) {
    go_to(tab, moment)
    wait(1s)
    save(tab, plod(13, seed: 29), seed: 29, is_heard: false)
    unseen = tab.stored(:local, "ride")
    tab.click(name)
    if tab.is_visible(yes) { tab.click(yes) }
    expect (name, tab.stored(:local, "ride")) == (name, unseen)
  }
}

test "no button erases a finished week by itself, or when its question is declined" {
  set_time_limit(120s)
  tab = resume(plod(28))
  tab.set_frame_rate(1)
  finished = tab.stored(:local, "ride")

  // The ending opens beside the one who walked, and their way is a second ride.
  both = two_rides(1, "Put him on your horse and walk", until: 2)
  for name in buttons(tab) {
    go_to(tab, 28)
    wait(1s)
    tab.click(name)
    tab.press("escape")
    expected = if name == "Ride their way" { some(json.encode(both)) } else { copy finished }
    expect (name, tab.stored(:local, "ride")) == (name, expected)
  }
}

// Goes by way of another ride, so that the tab starts afresh even if it was there already.
fn go_to(tab: BrowserTab, moment: Int?) {
  save(tab, plod(1))
  if moment is some(it) { save(tab, plod(it)) } else { tab.store(:local, "ride", none) }
}
