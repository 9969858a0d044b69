// The one you were, on each screen.
import test_tabs { BrowserTab, css, role, wait }

import ../helpers { go_back, resume, resume_all, take_first_open_option }
import ../rules/plod { plod, three_rides, two_rides }
import ../rules/shelf { Shelf }

with test_tabs

fn marked_options(tab: BrowserTab) -> List<Text> { tab.texts(css(".option:has(.before) span")) }

test "your earlier option is marked, and a line says that the one you were took it" {
  tab = resume_all(two_rides(13, "Follow her tracks backward", until: 16))
  expect marked_options(tab) == ["Go in after them"]
  expect tab.texts(css(".before")) == ["you took this in ride 1"]
  tab.click("Hold up your lantern")
  expect tab.texts(css(".echo-line"))
    == ["The one who watered the yellow dog went into the dust, as you did before."]
}

test "there's no such line at the turning itself, or after a deal" {
  tab = resume(plod(28))
  go_back(tab, "Follow her tracks backward")
  expect tab.count(css(".entry")) == 1 and tab.count(css(".echo-line")) == 0
  tab.click("Make camp")
  wait(3s)
  tab.click("Just talk")
  expect tab.count(css(".entry")) == 1 and tab.count(css(".echo-line")) == 0
}

test "an option that's now closed is still marked, and the line says when they did otherwise" {
  tab = resume_all(two_rides(9, "Leave it open for the next rider", until: 12))
  expect tab.texts(css(".option:disabled .before")) == ["you took this in ride 1"]
  take_first_open_option(tab)
  expect tab.texts(css(".echo-line")) == [
    "The one who unlocked shack nine climbed the windmill, which isn't what you did at this hour before.",
  ]

  wait(1s)
  tab.click("Ride on")
  wait(3s)
  tab.press("1")
  expect tab.texts(css(".echo-line"))
    == ["The one who unlocked shack nine watered the yellow dog, as you did before."]
}

test "no option is marked in a scene that you didn't meet at that hour" {
  // Without the key, you don't come to the shack.
  tab = resume_all(two_rides(0, "Wrestle it free", until: 9))
  expect tab.count(css(".option")) > 0 and not tab.is_visible("Line shack number nine")
  expect marked_options(tab).is_empty()
}

test "the ending opens beside the newest of them, and each is marked for their own ride" {
  (open, name, apart) =
    each((2, "one who watered the yellow dog", "23"), (3, "one who dug out the peddler", "4"))
  tab = resume_all(Shelf { ..three_rides(), open })
  mark = "as you rode in ride {open - 1}"
  expect tab.texts(css(".fate.far-side :is(h3, .echo)")) == ["the {name}", mark]
  expect tab.texts(css(".journal :is(h3, .echo)"))
    == ["Your journal", "The journal of the {name}", mark]

  tab.click("Keep both journals")
  expect tab.downloads()[0].text().lines().has("== The journal of the {name}, {mark} ==")

  tab.click(role(:tab, "Every rider"))
  marks: List<Text> = [
    "The one who watered the yellow dog as you rode in ride 1",
    "The one who dug out the peddler as you rode in ride 2",
  ]
  expect tab.texts(css("tbody td:has(.echo)")) == marks[..open - 1]
  expect tab.texts(css("tbody tr:has([aria-current=true]) td:nth-child(3)")) == ["{apart}"]
  tab.click("The one who wrestled the calf free")
  expect tab.texts(css(".fate.far-side h3")) == ["the one who wrestled the calf free"]
  expect tab.count(css(".echo")) == 0
}

test "the one you were comes to camp marked, when they're the most different" {
  tab = resume_all(two_rides(0, "See what's in the pack", until: each(3, 7), seed: 1))
  expect tab.texts(css(".camp :is(h2 em, .echo)"))
    == ["the one who roped the gray mule", "as you rode in ride 1"]
  tab.click("Read their journal")
  expect tab.texts(css(".journal.far-side .echo")) == ["as you rode in ride 1"]
}

test "while their life is yours, you choose for it, and no line tells of them" {
  for option in 1..=4 {
    tab = resume_all(two_rides(0, "See what's in the pack", until: 8, seed: 1, swaps: [2]))
    is_open = tab.count(css(".option:nth-child({option}):enabled")) == 1
    tab.press("{option}")
    expect tab.count(css(".entry")) == Int(is_open) and tab.count(css(".echo-line")) == 0
    tab.close()
  }
}

test "if you end in their life, the ending opens beside the last visitor" {
  tab = resume_all(two_rides(0, "See what's in the pack", until: 27, seed: 1, swaps: [2]))
  visitor = tab.texts(css("h2 em"))
  tab.click("Just talk")
  wait(1s)
  tab.click("Ride in")
  expect tab.texts(css(".fate.far-side h3")) == visitor and tab.count(css(".echo")) == 0
}

test "after you swap into a third life, the line has their name from its side" {
  tab = resume_all(two_rides(4, "Wait for it to drop", until: 8, swaps: [2]))
  tab.press("1")
  expect tab.texts(css(".echo-line")) == [
    "The one who cut the wire for the calf, and on day 2 swam the wash, gave the prospector the blanket, as you did before.",
  ]
}
