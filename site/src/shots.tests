// What the panorama is asked to show, read back from its pixels.
import test_tabs { BrowserTab, css, wait }

import ./helpers { plod, plod_on, plodded, resume, resume_all, turned }
import ./rules/kit { Companion }
import ./rules/shelf { Shelf }

with test_tabs

// The color at a point in the picture's own units. The canvas is 1280 by 384 here, and 350 units
// high.
fn color(tab: BrowserTab, x: F64, y: F64) -> (Int, Int, Int) {
  scale = 384.0 / 350.0
  found = tab.color_at(css(".panorama"), 640.0 + x * scale, 384.0 - (400.0 - y) * scale)
  (found.r, found.g, found.b)
}

fn is_dark(tab: BrowserTab, x: F64, y: F64) -> Bool { color(tab, x, y).0 < 70 }

test "the calf is at the fence until it's been freed" {
  tab = resume([])
  wait(200ms)
  expect is_dark(tab, 116.0, 306.0)
  tab.click("Wrestle it free")
  wait(1s)
  expect not is_dark(tab, 116.0, 306.0)
}

test "at camp, the visitor stands at the wire in pale blue, and you stand dark on the near side" {
  tab = resume(plod(3))
  wait(200ms)
  (red, _, blue) = color(tab, 72.0, 284.0)
  expect blue > 170 and blue > red
  expect color(tab, -62.0, 312.0).2 < 30
}

test "at a swap, the rider that you were goes through the gate and stands at the wire" {
  // You have the mule on this night, and the visitor doesn't.
  tab = resume(plod(7))
  tab.click("Swap places")
  wait(8s)
  expect color(tab, 72.0, 284.0).2 > 170 and color(tab, 252.0, 283.0).2 > 170
  expect color(tab, -62.0, 312.0).2 < 30
}

test "a gate is drawn only on a night that has one" {
  (beat, has_gate) = each((3, false), (7, true))
  tab = resume(plod(beat))
  wait(200ms)
  (red, _, blue) = color(tab, 0.0, 227.0)
  expect (red > blue) == has_gate
}

test "the sky is the color of the day's weather" {
  (beat, is_dust) = each((0, false), (16, true))
  tab = resume(plod(beat))
  wait(200ms)
  (red, _, blue) = color(tab, 0.0, 60.0)
  expect (red > blue) == is_dust
}

test "another rider keeps as far off as they are different" {
  tab = resume([:choose(1)])
  wait(200ms)

  // The one with the key is 6 apart, which puts their hoofs at 281. This is their horse's rump.
  (red, _, blue) = color(tab, 188.0, 265.0)
  expect blue > red
}

test "the visitor is drawn with their own companions" {
  // You have the mule on both of these nights.
  (beat, has_mule) = each((7, false), (19, true))
  tab = resume(plod(beat))
  wait(200ms)
  expect (color(tab, 252.0, 283.0).2 > 170) == has_mule
}

// These are the trunk of the dead tree, the crow on its branch, and a crow that flies with you.
fn crow_scene(tab: BrowserTab) -> (Bool, Bool, Bool) {
  (
    is_dark(tab, 129.0, 340.0),
    is_dark(tab, 85.0, 242.0),
    [234.0, 236.0, 238.0, 240.0, 242.0].any(y => is_dark(tab, -104.0, y)),
  )
}

test "a crow that joins you is with you at once, and its tree stands empty" {
  tab = resume([], seed: 2)
  wait(200ms)
  expect crow_scene(tab) == (true, true, false)
  tab.click("Answer to Walter")
  for _ in 0..5 {
    wait(300ms)
    expect crow_scene(tab) == (true, false, true)
  }
}

test "a crow that doesn't join you stays in its tree" {
  tab = resume([], seed: 2)
  tab.click("Listen to what else it knows")
  wait(2s)
  expect crow_scene(tab) == (true, true, false)
}

// A week that opens with each animal, and a point on it. The goat is out of sight down her well.
table found_at(friend: Companion) -> (u32, F64, F64)? {
  :dog  => (11, 110.0, 346.0)
  :mule => (1, 110.0, 326.0)
  :crow => (2, 85.0, 242.0)
  :goat => none
}

test "no animal that has joined you is still drawn where you found it" {
  for friend in Companion.all {
    (seed, x, y) = found_at(friend) else continue
    tab = resume([], seed: seed)
    wait(200ms)
    expect (friend, is_dark(tab, x, y)) == (friend, true)

    tab.press("1")
    wait(2s)
    expect tab.texts(css(".companions li")) == ["{friend.label}"]
    expect (friend, is_dark(tab, x, y)) == (friend, false)
    tab.close()
  }
}

test "the one you were stands at the wire in rose" {
  first = plodded(seed: 1)
  second = plod_on(turned(first, 0, "See what's in the pack"), beat: 3)
  tab = resume_all(Shelf { first, later: [second], open: 2 })
  wait(200ms)
  expect color(tab, 72.0, 284.0) == (0xff, 0x8f, 0xb1)
}

test "the one you were is rose out on the plain, where another rider is blue" {
  // This is the same horse's rump as in "another rider keeps as far off as they are different".
  first = plodded()
  tab = resume_all(Shelf { first, later: [turned(first, 0, "Wrestle it free")], open: 2 })
  wait(200ms)
  (red, green, blue) = color(tab, 188.0, 265.0)
  expect red > blue + 50 and blue > green
}
