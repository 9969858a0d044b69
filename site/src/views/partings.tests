import test_tabs { BrowserTab, TestColor, css, role, wait }

import ../helpers { is_on_screen, resume, resume_all }
import ../rules/logbook { Logbook }
import ../rules/plod { plod, plodded, three_rides, usual_seed }
import ../stories/roster

with test_tabs

// The map is 1080 by 400 here. Each of the 28 beats is 1000 / 28 wide, and the road is at 330.
fn x_of(beat: Int) -> F64 { 40.0 + F64(beat) * 1000.0 / 28.0 }

fn is_ringed(tab: BrowserTab, beat: Int) -> Bool {
  tab.color_at(css("#map"), x_of(beat), 330.0) == TestColor { r: 0xef, g: 0xe2, b: 0xc6, a: 255 }
}

const amber = TestColor { r: 0xc4, g: 0x66, b: 0x0e, a: 255 }
const blue = TestColor { r: 0x1f, g: 0x5f, b: 0x7d, a: 255 }

test "the ring on the map is at the choice that the journals mark, and follows a pick" {
  tab = resume(plod(28))
  wait(500ms)
  expect tab.count(css(".near-side .shared")) == 1
  expect not tab.has_text(css("figcaption"), "the life you ended in")
  expect is_ringed(tab, 1) and not is_ringed(tab, 25)

  // Here the last trail to leave the road is crossing the fence.
  tab.point_at(css("#map"), x_of(25) + 9.0, 316.0)
  tab.pointer_down()
  tab.pointer_up()
  wait(500ms)
  expect tab.count(css(".near-side .shared")) == 25
  expect is_ringed(tab, 25) and not is_ringed(tab, 1)
}

test "after a swap on the last night, your trail comes in through the gate and theirs goes out" {
  tab = resume(plod(27) + [:meet(:swap)])
  wait(500ms)
  expect tab.color_at(css("#map"), x_of(20), 330.0) == blue
  expect tab.color_at(css("#map"), x_of(28), 330.0) == amber
  expect tab.has_text(css("figcaption"), "the life you ended in")
  expect tab.texts(css(".fate.far-side h3")) == ["the one who took the postman's letter"]
}

test "each day is headed with its number, and with its weather where there's room" {
  (width, headings): (Int, List<Text>) = each(
    (
      1280,
      [
        "Day 1 · Clear", "Day 2 · Rain", "Day 3 · Frost", "Day 4 · White heat", "Day 5 · Dust",
        "Day 6 · Thunderstorm", "Day 7 · Hard wind",
      ],
    ),
    (390, ["Day 1", "Day 2", "Day 3", "Day 4", "Day 5", "Day 6", "Day 7"]),
  )
  tab = resume(plod(28))
  tab.resize(width, 800)
  wait(500ms)
  (box, ride) = (tab.bounding_box(css("#map")), plodded().replay())
  columns = Chart(ride, box.width, box.height).columns(ride)
  expect columns.map(column => column.heading) == headings

  // A claim in map.stet says that those are the words. This sees that they leave a mark.
  for column in columns {
    start = column.middle() - 15.0
    expect List
      .filled_by(30, step => start + F64(step))
      .any(x => tab.color_at(css("#map"), x, 19.0).g < 180)
  }
}

test "there's a fire below the road on each night" {
  tab = resume(plod(28))
  wait(500ms)
  for night in 3..28 by 4 {
    expect tab.color_at(css("#map"), x_of(night), 342.0).r == 0xf4
  }
}

test "each night's visitor has a dot, as far out as they were different" {
  tab = resume(plod(28))
  wait(500ms)

  // From 0 to 50 apart runs from 308 up to 46.
  for day, apart in [13.0, 23.0, 31.0, 28.0, 38.0, 46.0, 50.0] {
    expect tab.color_at(css("#map"), x_of(day * 4 + 3), 308.0 - apart * 262.0 / 50.0).b < 100
  }
}

test "the map has a gate on the second, fifth and last nights" {
  tab = resume(plod(28))
  wait(500ms)

  // This is the top of a gate's left post, which is taller than the fence.
  nights = [1, 2, 3, 4, 5, 6, 7].filter(
    night => tab.color_at(css("#map"), x_of(night * 4 - 1) + 9.8, 309.0).g < 130
  )
  expect nights == [2, 5, 7]
}

test "a trail under the pointer is named from the life that you ended in" {
  tab = resume(plod(27) + [:meet(:swap)])
  wait(500ms)

  // The road is now the trail of the life that you left.
  tab.point_at(css("#map"), x_of(19), 330.0)
  expect tab.texts(css("figcaption em")) == ["That's the one who took the postman's letter."]
}

// How far a line of the signpost reaches to the right of its beat, and its darkest pixel.
fn lettering(tab: BrowserTab, beat: Int, y: F64) -> (Int, TestColor) {
  pixels = List.filled_by(170, step => tab.color_at(css("#map"), x_of(beat) + F64(step), y))
  reach = pixels.find_last_where(pixel => pixel.g < 180) else panic("nothing is written there")
  (reach, pixels.min_by(pixel => pixel.g) else panic("there are pixels"))
}

test "the signpost has your choice above in amber, and theirs below in blue" {
  // A test can't read a canvas's words, so these choices have names of very different lengths.
  tab = resume(plod(28))
  tab.click(role(:tab, "Every rider"))
  tab.click("The one who burned a fence post")
  wait(500ms)
  expect tab.name_of(css("#map"))
    == "A map of every rider's trail. You were one person until the morning of day 3, when you gave the prospector the blanket."

  (your_reach, your_ink) = lettering(tab, 8, 367.0)
  (their_reach, their_ink) = lettering(tab, 8, 385.0)
  expect your_reach > their_reach + 15
  expect your_ink.r > your_ink.b and their_ink.b > their_ink.r
}

// Clicks the map, and returns the name of the rider whose fate is then shown.
fn pick_at(tab: BrowserTab, x: F64, y: F64) -> Text {
  tab.point_at(css("#map"), x, y)
  tab.pointer_down()
  tab.pointer_up()
  wait(1s)
  tab.texts(css(".fate.far-side h3"))[0]
}

test "a click on a bend picks the trail that's drawn there" {
  tab = resume(plod(28))
  wait(500ms)
  expect pick_at(tab, 959.7, 165.1) == "the one who lay up by the dry tank"
  expect tab.color_at(css("#map"), 959.7, 165.1) == blue
}

test "two trails that lie one on the other are picked in turn" {
  tab = resume(plod(28, seed: 2), seed: 2)
  wait(500ms)
  expect pick_at(tab, 1040.0, 282.4) == "the one who walked so the postman could ride"
  expect tab.texts(css("figcaption em")) == ["That's the one who asked the postman the way."]
  expect pick_at(tab, 1040.0, 282.4) == "the one who asked the postman the way"
  expect pick_at(tab, 1040.0, 282.4) == "the one who walked so the postman could ride"
}

test "after a swap, each trail has the name that's in its rider's row, and so does the file" {
  set_time_limit(120s)
  moves = plod(28, swaps: [7])
  ride = Logbook { seed: usual_seed, moves }.replay()
  chart = Chart(ride, 1080.0, 400.0)
  tab = resume(moves)
  tab.set_frame_rate(2)
  tab.click(role(:tab, "Every rider"))
  rows = tab.texts(css("tbody button"))
  expect Set.of(rows).size == 23 and rows.sorted() == roster.lines(ride).map(it => it.name).sorted()

  // The ending opens beside the life that you left, and that settles who's next where trails
  // overlap.
  shown = 0
  for line in roster.lines(ride) {
    trail = chart.trails[line.who]
    spot = trail.points[trail.birth..].last_where(
      it => chart.rider_near(it, ride.you, shown) == line.who
    ) else panic("the trail is never by itself")
    tab.point_at(css("#map"), spot.x, spot.y)
    expect tab.texts(css("figcaption em")) == ["That's {line.name.replace("The one", "the one")}."]
  }

  name = "one who took the postman's letter, and on day 7 saved the apricot stones"
  tab.click("The {name}")
  expect tab.texts(css(".fate.far-side h3")) == ["the {name}"]
  tab.click("Keep both journals")
  expect tab.downloads()[0].text().lines().has("== The journal of the {name} ==")
}

test "a tap on a trail picks it, and shows the name that a mouse would find" {
  moves = plod(28, swaps: [7])
  tab = resume(moves, is_phone: true)
  wait(500ms)
  box = tab.bounding_box(css("#map"))

  // Rider 23 is the last to be made.
  chart = Chart(Logbook { seed: usual_seed, moves }.replay(), box.width, box.height)
  end = chart.trails[23].points[27]
  tab.finger_down(css("#map"), end.x, end.y)
  tab.finger_up()

  name = "the one who took the postman's letter, and on day 7 saved the apricot stones"
  expect tab.texts(css(".fate.far-side h3")) == [name]
  expect tab.texts(role(:tooltip)) == ["That's {name}."] and is_on_screen(tab, role(:tooltip))
}

test "the trail of each one that you were is red, picked or not, and no other is" {
  shelf = three_rides()
  ride = shelf.later[1].replay()
  chart = Chart(ride, 1080.0, 400.0)
  tab = resume_all(shelf)
  wait(500ms)
  red = TestColor { r: 0xa8, g: 0x20, b: 0x50, a: 255 }
  ends = ride.echoes.keys().map(who => chart.trails[who].points[28])
  expect ends.size == 2 and tab.has_text(css("figcaption"), "A red trail")
  for trail in chart.trails {
    end = trail.points[28]
    if ends.has(end) or ends.all(it => (it.y - end.y).abs() > 10.0) {
      expect (tab.color_at(css("#map"), end.x, end.y) == red) == ends.has(end)
    }
  }

  tab.click("Ride 1")
  expect not tab.has_text(css("figcaption"), "A red trail")
}
