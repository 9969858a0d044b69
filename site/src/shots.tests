// What the panorama is asked to show, read back from its pixels.
import test_tabs { BrowserTab, css, wait }

import ./helpers { resume, resume_all }
import ./rules/kit { Companion }
import ./rules/logbook { Move }
import ./rules/plod { plod, two_rides }

with test_tabs

// The color at a point in the picture's own units. The canvas is 1280 by 384 here, and 350 units
// high.
fn color(tab: BrowserTab, x: F64, y: F64) -> (Int, Int, Int) {
  scale = 384.0 / 350.0
  found = tab.color_at(css(".panorama"), 640.0 + x * scale, 384.0 - (400.0 - y) * scale)
  (found.r, found.g, found.b)
}

fn is_dark(tab: BrowserTab, x: F64, y: F64) -> Bool { color(tab, x, y).0 < 70 }

test "the calf is at the fence until it's been freed" {
  tab = resume([])
  wait(200ms)
  expect is_dark(tab, 116.0, 306.0)
  tab.click("Wrestle it free")
  wait(1s)
  expect not is_dark(tab, 116.0, 306.0)
}

test "at camp, the visitor stands at the wire in pale blue, and you stand dark on the near side" {
  tab = resume(plod(3))
  wait(200ms)
  (red, _, blue) = color(tab, 72.0, 284.0)
  expect blue > 170 and blue > red
  expect color(tab, -62.0, 312.0).2 < 30
}

test "at a swap, the rider that you were goes through the gate and stands at the wire" {
  // You have the mule on this night, and the visitor doesn't.
  tab = resume(plod(7))
  tab.click("Swap places")
  wait(8s)
  expect color(tab, 72.0, 284.0).2 > 170 and color(tab, 252.0, 283.0).2 > 170
  expect color(tab, -62.0, 312.0).2 < 30
}

test "a gate is drawn only on a night that has one" {
  (beat, has_gate) = each((3, false), (7, true))
  tab = resume(plod(beat))
  wait(200ms)
  (red, _, blue) = color(tab, 0.0, 227.0)
  expect (red > blue) == has_gate
}

test "the sky is the color of the day's weather" {
  (beat, is_dust) = each((0, false), (16, true))
  tab = resume(plod(beat))
  wait(200ms)
  (red, _, blue) = color(tab, 0.0, 60.0)
  expect (red > blue) == is_dust
}

test "another rider keeps as far off as they are different" {
  tab = resume([:choose(1)])
  wait(200ms)

  // The one with the key is 6 apart, which puts their hoofs at 281. This is their horse's rump.
  (red, _, blue) = color(tab, 188.0, 265.0)
  expect blue > red
}

test "the visitor is drawn with their own companions" {
  // You have the mule on both of these nights.
  (beat, has_mule) = each((7, false), (19, true))
  tab = resume(plod(beat))
  wait(200ms)
  expect (color(tab, 252.0, 283.0).2 > 170) == has_mule
}

// These are the trunk of the dead tree, the crow on its branch, and a crow that flies with you.
fn crow_scene(tab: BrowserTab) -> (Bool, Bool, Bool) {
  (
    is_dark(tab, 129.0, 340.0),
    is_dark(tab, 85.0, 242.0),
    [234.0, 236.0, 238.0, 240.0, 242.0].any(y => is_dark(tab, -104.0, y)),
  )
}

test "a crow that joins you is with you at once, and its tree stands empty" {
  tab = resume([], seed: 2)
  wait(200ms)
  expect crow_scene(tab) == (true, true, false)
  tab.click("Answer to Walter")
  for _ in 0..5 {
    wait(300ms)
    expect crow_scene(tab) == (true, false, true)
  }
}

test "a crow that doesn't join you stays in its tree" {
  tab = resume([], seed: 2)
  tab.click("Listen to what else it knows")
  wait(2s)
  expect crow_scene(tab) == (true, true, false)
}

// A week that opens with each animal, and a point on it. The goat is out of sight down her well.
table found_at(friend: Companion) -> (u32, F64, F64)? {
  :dog  => (11, 110.0, 346.0)
  :mule => (1, 110.0, 326.0)
  :crow => (2, 85.0, 242.0)
  :goat => none
}

test "no animal that has joined you is still drawn where you found it" {
  for friend in Companion.all {
    (seed, x, y) = found_at(friend) else continue
    tab = resume([], seed: seed)
    wait(200ms)
    expect (friend, is_dark(tab, x, y)) == (friend, true)

    tab.press("1")
    wait(2s)
    expect tab.texts(css(".companions li")) == ["{friend.label}"]
    expect (friend, is_dark(tab, x, y)) == (friend, false)
    tab.close()
  }
}

test "the one you were stands at the wire in rose" {
  tab = resume_all(two_rides(0, "See what's in the pack", until: 3, seed: 1))
  wait(200ms)
  expect color(tab, 72.0, 284.0) == (0xff, 0x8f, 0xb1)
}

test "the one you were is rose out on the plain, where another rider is blue" {
  // This is the same horse's rump as in "another rider keeps as far off as they are different".
  tab = resume_all(two_rides(0, "Wrestle it free", until: 1))
  wait(200ms)
  (red, green, blue) = color(tab, 188.0, 265.0)
  expect red > blue + 50 and blue > green
}

// The picture once it has settled after a choice.
fn after(option: Str, seed: u32, moves: [Move] = []) -> BrowserTab {
  tab = resume(moves, seed: seed)
  tab.click(option)
  wait(1s)
  tab
}

test "a balloon that's cut loose is gone from the wire, and otherwise it stays" {
  (option, is_tied) = each(
    ("Cut her loose", false),
    ("Climb the anchor line", true),
    ("Tell her, and stand well clear", true),
  )

  // This is its pale stripe.
  expect (color(after(option, 0), 180.0, 146.0) == (0xf3, 0xe2, 0xc0)) == is_tied
}

test "a fire that's beaten out has no flames, and the haystack stands" {
  (option, is_burning) = each(
    ("Beat it out with your blanket", false),
    ("Ride straight through it", true),
    ("Go the long way round", true),
  )
  tab = after(option, 44, moves: plod(16, seed: 44))
  reds = List.filled_by(20, step => color(tab, 180.0 + 9.0 * F64(step), 335.0))
  expect reds.any(((red, _, blue)) => red > 235 and blue < 80) == is_burning
  expect color(tab, 100.0, 340.0).0 < 100
}

test "the widow's wagon stands level once it's mended or lifted" {
  (option, is_level) = each(
    ("Wire the wheel back on", true),
    ("Get your back under the axle", true),
    ("Sit with her until the stage comes", false),
  )
  tab = after(option, 15)

  // These are the raised front of its bed, the foot of the front wheel, and the back of its bed.
  expect is_dark(tab, 98.0, 320.0) == is_level and is_dark(tab, 116.0, 365.0) == is_level
  expect is_dark(tab, 205.0, 324.0)
}

// Whether anything dark comes or goes at these points, in a little over two seconds.
fn stirs(tab: BrowserTab, points: [(F64, F64)]) -> Bool {
  first = points.map(((x, y)) => color(tab, x, y).0 < 110)
  for _ in 0..7 {
    wait(300ms)
    if points.map(((x, y)) => color(tab, x, y).0 < 110) != first { return true }
  }

  false
}

test "a windmill that's been cleared turns" {
  (option, turns) =
    each(("Climb the tower", true), ("Lie in the tank's shade till noon is past", false))
  tab = after(option, 0, moves: plod(12, seed: 0))
  expect stirs(tab, [(84.0, 194.0), (84.0, 188.0)]) == turns
  expect is_dark(tab, 190.0, 352.0)
}

test "a telephone that's been answered or listened in on has stopped ringing" {
  (option, rings) = each(
    ("Answer it", false),
    ("Lift it gently, and only listen", false),
    ("Pry open the coin box", true),
  )
  tab = after(option, 8)
  marks = [(77.5, 280.0), (78.0, 280.0), (69.5, 280.0)]
  expect stirs(tab, marks) == rings
  if not rings { expect marks.all(((x, y)) => color(tab, x, y).0 >= 110) }
  expect is_dark(tab, 99.0, 283.0)
}

test "an inspector who ran or got bored is gone, and otherwise he stands in the trail" {
  (option, is_there) = each(
    ("Say that you know what he is", false),
    ("Hand over the watch", true),
    ("Get down and discuss it", true),
    ("Straighten every post he points to", false),
  )

  // In week 174, the postman can warn you of him first.
  tab = if option.starts_with("Say") {
    after(option, 174, moves: [:choose(3)])
  } else {
    after(option, 3)
  }

  expect is_dark(tab, 110.0, 316.0) == is_there
}
