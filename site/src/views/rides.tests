import json
import test_tabs { BrowserTab, css, open_tab, role, wait }

import ../helpers {
  fits_phone_width, go_back, is_on_screen, plod_through, resume, resume_all, save_all, saved,
}
import ../rules/plod { plod, plod_on, plodded, three_rides, two_rides }
import ../rules/shelf { Shelf }

with test_tabs

const from_the_dog =
  "From ride 1, at “A yellow dog” on the afternoon of day 4, where you followed the dog's tracks."

test "one ride has no list, and several are listed with the turnings that they came from" {
  tab = resume(plod(28))
  expect tab.count(css(".rides")) == 0

  save_all(tab, three_rides())
  expect tab.texts(css(".rides :is(span, small)")) == [
    "Ride 1",
    "As you first rode it.",
    "Ride 2",
    from_the_dog,
    "Ride 3",
    "From ride 2, at “A peddler in the sand” on the afternoon of day 6, where you cut cards with the peddler.",
  ]
  expect tab.texts(css(".rides [aria-current=true] span")) == ["Ride 3"]
}

// The journals, the table, the turnings, the file and a column of the map's pixels.
fn papers(tab: BrowserTab) -> List<Text> {
  wait(1s)
  var found = tab.texts(css(".tally, .fate, .journal"))
  for y in 0..40 {
    found.push("{tab.color_at(css("#map"), 1040.0, F64(y) * 8.0).r}")
  }

  for paper in ["Every rider", "Your turnings"] {
    tab.click(role(:tab, paper))
    found.extend(tab.texts(role(:tabpanel)))
  }

  tab.click("Keep both journals")
  found + [(tab.downloads().last() else panic("nothing was downloaded")).text()]
}

test "an earlier ride opens as it was, in every tab and after a reload" {
  set_time_limit(120s)
  tab = resume(plod(28))
  tab.set_frame_rate(2)
  before = papers(tab)

  save_all(tab, Shelf { ..three_rides(), open: 2 })
  expect tab.is_visible("You set out alone, and 25 of you came in.")
  other = open_tab("/")
  other.set_frame_rate(1)
  tab.click("Ride 1")
  expect other.is_visible("You set out alone, and 24 of you came in.")
  tab.reload()
  expect papers(tab) == before and before[0] == "You set out alone, and 24 of you came in."
}

test "going back from a ride that was opened again makes the next ride, from that one" {
  tab = resume_all(three_rides())
  tab.click("Ride 1")
  wait(1s)
  go_back(tab, "Follow her tracks backward")
  tab.reload()
  tab.click("Start over")
  expect tab.has_text(
    css("dialog"),
    "Only ride 4 will be lost. You'll return to the ending of ride 1.",
  )
  tab.click("Give it up")
  expect tab.texts(css(".rides span")) == ["Ride 1", "Ride 2", "Ride 3"]
  expect tab.texts(css(".rides [aria-current=true] span")) == ["Ride 1"]
}

test "a later ride's file says at its head where it came from" {
  tab = resume_all(Shelf { ..three_rides(), open: 2 })
  tab.click("Keep both journals")
  expect tab.downloads()[0].text().lines()[..3]
    == ["ACROSS THE LONG FENCE", "", "Ride 2. {from_the_dog}"]
}

test "starting over in a later ride asks, and drops only that ride" {
  tab = resume(plod(3) + [:meet(:trade(:watch, :rope))] + plod(28)[4..])
  ending = tab.screen()
  go_back(tab, "Wait for it to drop")
  expect tab.texts(css(".things li")).count(it => it == "Rope") == 2
  unfinished = tab.stored(:local, "ride")
  tab.click("Start over")
  tab.click("Keep riding")
  expect tab.stored(:local, "ride") == unfinished

  wait(1s)
  tab.click("Start over")
  tab.click("Give it up")
  expect tab.screen() == ending and tab.count(css(".rides")) == 0
}

test "until you've ridden in, starting over still drops only the later ride" {
  var shelf = three_rides()
  _ = shelf.later[1].moves.pop()
  tab = resume_all(shelf)
  tab.click("Just talk")
  tab.click("Start over")
  tab.click("Give it up")
  expect tab.texts(css(".rides span")) == ["Ride 1", "Ride 2"]
}

test "at any ending, each button that erases says how many rides will be lost, and waits for a yes" {
  (name, open) = (each("Start over", "Ride another week", "Ride this week again"), each(1, 3))
  tab = resume_all(Shelf { ..three_rides(), open })
  before = tab.stored(:local, "ride")
  tab.click(name)
  expect tab.has_text(
    css("dialog"),
    "This week's 3 rides will be lost, with their journals and maps.",
  )
  tab.click(css(".confirm-buttons button:not(.danger)"))
  expect tab.stored(:local, "ride") == before and tab.count(css(".rides button")) == 3

  wait(1s)
  tab.click(name)
  tab.click(css("dialog .danger"))
  left = saved(tab)
  expect left.count() == Int(name != "Start over") and (left.first?.moves else []).is_empty()
}

test "a question is dropped when another tab goes back, and both then show the new ride" {
  first = resume(plod(28))
  second = open_tab("/")
  second.set_frame_rate(2)
  first.click("Ride another week")
  expect first.is_visible("Ride another week?")
  go_back(second, "Follow her tracks backward")
  expect first.count(css("dialog")) == 0 and first.texts(css(".changes li")).has("+ Lantern")

  shelf = saved(first)
  expect shelf.first == plodded() and (shelf.count(), shelf.open) == (2, 2)
}

test "a tab that has missed a ride catches up, and saves nothing over it" {
  step = each("Ride 1", "Ride their way", "Ride another week", "Start over")
  tab = resume_all(two_rides(13, "Follow her tracks backward"))
  save_all(tab, three_rides(), is_heard: false)
  unseen = tab.stored(:local, "ride")
  tab.click(step)
  if tab.is_visible(css("dialog .danger")) { tab.click(css("dialog .danger")) }
  expect tab.stored(:local, "ride") == unseen and tab.count(css(".rides button")) == 3
}

test "a turning that was damaged in the save doesn't blank the list" {
  var shelf = three_rides()
  if edit shelf.later[0].moves[13] is :turn(turning) { turning.choices = [] }
  tab = resume_all(shelf)
  expect tab.texts(css(".rides small"))[1] == "From ride 1."
}

// Each ride goes back to a later scene of the one before, so ride 15 has all fourteen echoes. The
// last five go back to the last scene again.
fn twenty_rides() -> Shelf {
  var log = plodded()
  var shelf = Shelf { first: copy log }
  for from in 1..20 {
    stop = min(from - 1, 13)
    beat = stop / 2 * 4 + stop % 2
    back = [0, 1, 2].filter_map(option => log.gone_back(from, beat, option))[0]
    log = plod_on(back, swaps: [2, 5])
    shelf.later.push(log)
  }

  Shelf { ..shelf, open: 20 }
}

test "twenty rides fit a phone, where a finger opens one and goes back from it" {
  set_time_limit(120s)
  tab = resume_all(twenty_rides(), is_phone: true)
  tab.set_frame_rate(1)
  expect tab.count(css(".rides button")) == 20
    and fits_phone_width(tab, css(".rides button, [role=tab], .echo"))

  // The list begins at the open ride.
  (list, open) = (tab.bounding_box(css(".rides")), tab.bounding_box("Ride 20"))
  expect list.y <= open.y and open.y + open.height <= list.y + list.height + 1.0

  tab.tap(role(:tab, "Every rider"))
  expect fits_phone_width(tab, css("tbody .echo"))
  tab.tap("Ride 2")
  wait(1s)
  expect tab.texts(css(".rides [aria-current=true] span")) == ["Ride 2"]
  tab.tap(role(:tab, "Your turnings"))
  expect fits_phone_width(tab, css(".turnings :is(p, button)"))
  tab.tap(css(".turnings li:last-child button:first-child"))
  wait(1s)
  expect is_on_screen(tab, css(".panorama")) and is_on_screen(tab, css(".entry"))
  tab.tap("Start over")
  expect tab.has_text(css("dialog"), "Only ride 21 will be lost.")
    and fits_phone_width(tab, css("dialog"))
}

test "the keyboard opens a ride, and rides the picked rider's way" {
  tab = resume_all(three_rides())
  for _ in 0..3 {
    if not tab.is_focused("Ride 2") { tab.press("tab") }
  }

  tab.press("enter")
  expect tab.texts(css(".rides [aria-current=true] span")) == ["Ride 2"]
  expect tab.is_focused(css("h2"))

  wait(1s)
  tab.focus(role(:tab, "Two journals"))
  tab.press("shift+tab")
  expect tab.is_focused("Ride their way")
  tab.press("space")
  expect tab.texts(css(".changes li")).has("Yellow dog joins")
}

test "a later ride can be ridden from its turning to its ending, and is then kept" {
  set_time_limit(120s)
  tab = resume(plod(28))
  tab.set_frame_rate(1)
  go_back(tab, "Follow her tracks backward")
  plod_through(tab, from: 14, after_choice: it => {
    expect it.has_text(css(".echo-line"), ", as you did before.")
  })

  expect tab.texts(css(".fate.far-side h3")) == ["the one who watered the yellow dog"]
  expect tab.stored(:local, "ride") == json.encode(two_rides(13, "Follow her tracks backward"))
}
