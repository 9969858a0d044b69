import json
import test_tabs { BrowserTab, css, open_tab, role, wait }

import ../helpers { go_back, plod, plodded, resume, resume_all, save_all, three_rides }
import ../rules/shelf { Shelf }

with test_tabs

const from_the_dog =
  "From ride 1, at “A yellow dog” on the afternoon of day 4, where you followed the dog's tracks."

test "one ride has no list, and several are listed with the turnings that they came from" {
  tab = resume(plod(28))
  expect tab.count(css(".rides")) == 0

  save_all(tab, three_rides())
  expect tab.texts(css(".rides :is(span, small)")) == [
    "Ride 1",
    "As you first rode it.",
    "Ride 2",
    from_the_dog,
    "Ride 3",
    "From ride 2, at “A peddler in the sand” on the afternoon of day 6, where you cut cards with the peddler.",
  ]
  expect tab.texts(css(".rides [aria-current=true] span")) == ["Ride 3"]
}

// The journals, the table, the turnings, the file and a column of the map's pixels.
fn papers(tab: BrowserTab) -> List<Text> {
  wait(1s)
  var found = tab.texts(css(".tally, .fate, .journal"))
  for y in 0..40 {
    found.push("{tab.color_at(css("#map"), 1040.0, F64(y) * 8.0).r}")
  }

  for paper in ["Every rider", "Your turnings"] {
    tab.click(role(:tab, paper))
    found.extend(tab.texts(role(:tabpanel)))
  }

  tab.click("Keep both journals")
  found + [(tab.downloads().last() else panic("nothing was downloaded")).text()]
}

test "an earlier ride opens as it was, in every tab and after a reload" {
  set_time_limit(120s)
  tab = resume(plod(28))
  tab.set_frame_rate(2)
  before = papers(tab)

  save_all(tab, Shelf { ..three_rides(), open: 2 })
  expect tab.is_visible("You set out alone, and 25 of you came in.")
  other = open_tab("/")
  other.set_frame_rate(1)
  tab.click("Ride 1")
  expect other.is_visible("You set out alone, and 24 of you came in.")
  tab.reload()
  expect papers(tab) == before and before[0] == "You set out alone, and 24 of you came in."
}

test "going back from a ride that was opened again makes the next ride, from that one" {
  tab = resume_all(three_rides())
  tab.click("Ride 1")
  wait(1s)
  go_back(tab, "Follow her tracks backward")
  tab.reload()
  tab.click("Start over")
  expect tab.has_text(
    css("dialog"),
    "Only ride 4 will be lost. You'll return to the ending of ride 1.",
  )
  tab.click("Give it up")
  expect tab.texts(css(".rides span")) == ["Ride 1", "Ride 2", "Ride 3"]
  expect tab.texts(css(".rides [aria-current=true] span")) == ["Ride 1"]
}

test "a later ride's file says at its head where it came from" {
  tab = resume_all(Shelf { ..three_rides(), open: 2 })
  tab.click("Keep both journals")
  expect tab.downloads()[0].text().lines()[..3]
    == ["ACROSS THE LONG FENCE", "", "Ride 2. {from_the_dog}"]
}

test "starting over in a later ride asks, and drops only that ride" {
  tab = resume(plod(3) + [:meet(:trade(:watch, :rope))] + plod(28)[4..])
  ending = tab.screen()
  go_back(tab, "Wait for it to drop")
  expect tab.texts(css(".things li")).count(it => it == "Rope") == 2
  unfinished = tab.stored(:local, "ride")
  tab.click("Start over")
  tab.click("Keep riding")
  expect tab.stored(:local, "ride") == unfinished

  wait(1s)
  tab.click("Start over")
  tab.click("Give it up")
  expect tab.screen() == ending and tab.count(css(".rides")) == 0
}

test "until you've ridden in, starting over still drops only the later ride" {
  var shelf = three_rides()
  _ = shelf.later[1].moves.pop()
  tab = resume_all(shelf)
  tab.click("Just talk")
  tab.click("Start over")
  tab.click("Give it up")
  expect tab.texts(css(".rides span")) == ["Ride 1", "Ride 2"]
}

test "at any ending, each button that erases says how many rides will be lost, and waits for a yes" {
  (name, open) = (each("Start over", "Ride another week", "Ride this week again"), each(1, 3))
  tab = resume_all(Shelf { ..three_rides(), open })
  saved = tab.stored(:local, "ride")
  tab.click(name)
  expect tab.has_text(
    css("dialog"),
    "This week's 3 rides will be lost, with their journals and maps.",
  )
  tab.click(css(".confirm-buttons button:not(.danger)"))
  expect tab.stored(:local, "ride") == saved and tab.count(css(".rides button")) == 3

  wait(1s)
  tab.click(name)
  tab.click(css("dialog .danger"))
  left = json.decode<Shelf>(tab.stored(:local, "ride") else "\{}")
  expect left.count() == Int(name != "Start over") and (left.first?.moves else []).is_empty()
}

test "a question is dropped when another tab goes back, and both then show the new ride" {
  first = resume(plod(28))
  second = open_tab("/")
  second.set_frame_rate(2)
  first.click("Ride another week")
  expect first.is_visible("Ride another week?")
  go_back(second, "Follow her tracks backward")
  expect first.count(css("dialog")) == 0 and first.texts(css(".changes li")).has("+ Lantern")

  shelf = json.decode<Shelf>(first.stored(:local, "ride") else panic("nothing is saved"))
  expect shelf.first == plodded() and (shelf.count(), shelf.open) == (2, 2)
}

test "a tab that has missed a ride catches up, and saves nothing over it" {
  step = each("Ride 1", "Ride their way", "Ride another week", "Start over")
  shelf = three_rides()
  tab = resume_all(Shelf { ..shelf, later: shelf.later[..1], open: 2 })
  save_all(tab, shelf, is_heard: false)
  unseen = tab.stored(:local, "ride")
  tab.click(step)
  if tab.is_visible(css("dialog .danger")) { tab.click(css("dialog .danger")) }
  expect tab.stored(:local, "ride") == unseen and tab.count(css(".rides button")) == 3
}

test "a turning that was damaged in the save doesn't blank the list" {
  var shelf = three_rides()
  if edit shelf.later[0].moves[13] is :turn(turning) { turning.choices = [] }
  tab = resume_all(shelf)
  expect tab.texts(css(".rides small"))[1] == "From ride 1."
}
