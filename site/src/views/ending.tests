import test_tabs { BrowserTab, css, role, wait }

import ../helpers { resume, save }
import ../rules/life { Deal }
import ../rules/plod { plod }

with test_tabs

test "the last night leads to the end of the week, beside that night's visitor" {
  tab = resume(plod(27))
  visitor = tab.texts(css("h2 em"))[0]
  tab.click("Just talk")
  wait(1s)
  tab.click("Ride in")
  expect tab.texts(css(".fate h3")) == ["You", visitor]
  expect tab.texts(css(".journal h3")) == ["Your journal", "The journal of {visitor}"]
}

test "the two journals have the same weather, and are word for word the same up to the parting" {
  tab = resume(plod(28))
  (yours, theirs) = (tab.texts(css(".journal.near-side p")), tab.texts(css(".journal.far-side p")))
  shared = yours.common_prefix(theirs).size
  expect yours.size == 28 and theirs.size == 28 and shared > 0
  expect tab.texts(css(".journal .shared")) == yours[..shared] + theirs[..shared]
  expect tab.texts(css(".journal .parting")) == [yours[shared], theirs[shared]]

  days: List<Text> = [
    "Day 1 · Clear",
    "Day 2 · Rain",
    "Day 3 · Frost",
    "Day 4 · White heat",
    "Day 5 · Dust",
    "Day 6 · Thunderstorm",
    "Day 7 · Hard wind",
  ]
  expect tab.texts(css(".journal h4")) == days + days
}

test "the file tells the parting from your side, and then has each journal in order" {
  (last_deal, name, parting) = each(
    (
      Deal.talk,
      "The one who burned a fence post",
      "the morning of day 3, when you gave the prospector the blanket",
    ),
    (
      Deal.swap,
      "The one who took the postman's letter",
      "the afternoon of day 1, when you walked so the postman could ride",
    ),
  )
  tab = resume(plod(27) + [:meet(last_deal)])
  tab.click(role(:tab, "Every rider"))
  tab.click(name)
  tab.click("Keep both journals")
  expect tab.downloads()[0].text().lines().filter(line => not line.is_empty()).join("\n")
    == [
      "ACROSS THE LONG FENCE",
      "You were one person until {parting}.",
      "== Your journal ==",
      as_shown(tab, "near-side"),
      "== The journal of {name.replace("The", "the")} ==",
      as_shown(tab, "far-side"),
    ].join("\n")
}

// One side's days, entries and fate, read off the page.
fn as_shown(tab: BrowserTab, side: Str) -> Text {
  (
    tab.texts(css(".journal.{side} :is(h4, p)")) + ["Afterward"] + tab.texts(css(".fate.{side} p"))
  ).join("\n")
}

test "the file has both journals and both fates, as the page shows them" {
  tab = resume(plod(28))
  tab.click("Keep both journals")
  (yours, theirs) = tab.downloads()[0].text().cut_text("== The journal of")
  for line in tab.texts(css(":is(.journal, .fate).near-side p")) { expect yours.lines().has(line) }
  for line in tab.texts(css(":is(.journal, .fate).far-side p")) {
    expect (theirs else "").lines().has(line)
  }
}

test "your fate has the sentence for your opal, and just your last three legacies" {
  expect resume(plod(28)).texts(css(".fate.near-side p")) == [
    "Came in lying across the saddle, with 5 scars, followed by the gray mule and the nanny goat. Sold the opal, and bought a place with no fence on it at all. A girl grew up who tells people that she was once tripped over by an angel. A dog called Biscuit goes down to the fence most evenings, and looks along it. There are apricots under a leaning rock now, and nobody knows why.",
  ]
}

test "each fate has its own rider's company, and a swap on the last night exchanges them" {
  tab = resume(plod(28))
  goat: List<Text> = ["Gray mule", "Nanny goat"]
  dog: List<Text> = ["Gray mule", "Yellow dog"]
  expect tab.texts(css(".fate.near-side .companions li")) == goat
  expect tab.texts(css(".fate.far-side .companions li")) == dog

  save(tab, plod(27) + [:meet(:swap)])
  expect tab.texts(css(".fate.near-side .companions li")) == dog
  expect tab.texts(css(".fate.far-side .companions li")) == goat
}

test "the same week can be ridden again from its first morning" {
  tab = resume(plod(28))
  tab.click("Ride this week again")
  tab.click("Erase this week")
  wait(3s)
  expect tab.is_visible("A calf in the wire") and tab.count(css(".things li")) == 4
}

test "riding again asks first, and only a yes erases the finished week" {
  tab = resume(plod(28))
  tab.click(role(:tab, "Every rider"))
  tab.click("The one who asked the postman the way")
  ending = tab.screen()
  expect tab.texts(css(".journal h3"))
    == ["Your journal", "The journal of the one who asked the postman the way"]

  tab.click("Ride another week")
  expect tab.has_text(css("dialog"), "This week's journals and its map will be lost.")
  tab.click("Keep this week")
  expect tab.screen() == ending

  wait(1s)
  tab.click("Ride this week again")
  expect tab.has_text(css("dialog"), "This week's journals and its map will be lost.")
  tab.press("escape")
  expect tab.screen() == ending

  wait(1s)
  tab.click("Ride this week again")
  tab.click("Erase this week")
  wait(3s)
  expect tab.texts(css(".eyebrow")) == ["Day 1 · morning · Clear"]
  expect tab.is_visible("A calf in the wire")
}

test "another week is a different one" {
  tab = resume(plod(28))
  tab.click("Ride another week")
  tab.click("Erase this week")
  wait(3s)
  expect tab.texts(css(".eyebrow")) == ["Day 1 · morning · Clear"]
  expect tab.stored(:local, "ride") is some(text) and not text.contains("\"seed\":30,")
}

test "a double click or a held Enter doesn't answer its own question" {
  (name, is_key) = (each("Ride another week", "Ride this week again"), each(true, false))
  tab = resume(plod(28))
  finished = tab.stored(:local, "ride")
  if is_key {
    tab.focus(name)
    tab.key_down("enter")
    tab.key_repeat("enter")
    tab.key_up("enter")
  } else {
    tab.double_click(name)
  }

  expect tab.stored(:local, "ride") == finished
}

test "every other rider is listed, farthest first, and the seven visits are shared among them" {
  tab = resume(plod(28))
  expect tab.is_visible("You set out alone, and 24 of you came in.")
  tab.click(role(:tab, "Every rider"))
  expect column(tab, 3).size == 23 and column(tab, 3).reversed().is_sorted()
  expect column(tab, 4).sum() == 7

  // They differ in two companions, five scars, eight things, three pieces of news and seven
  // supplies.
  expect tab.texts(css("tbody tr"))[0] == "The one who walked so the postman could ride 1 49 2"
}

test "each rider is listed with the day on which they parted from you" {
  tab = resume(plod(28))
  tab.click(role(:tab, "Every rider"))
  expect List.filled_by(7, day => column(tab, 2).count(it => it == day + 1))
    == [4, 3, 4, 4, 3, 2, 3]

  rows = tab.texts(css("tbody tr"))
  expect rows.has("The one who waited out the flood 2 46 0")
  expect rows.has("The one who saved the apricot stones 7 5 0")
}

test "after a swap, the day is when a rider parted from your new life, and not when they set out" {
  tab = resume(plod(27) + [:meet(:swap)])
  tab.click(role(:tab, "Every rider"))
  expect column(tab, 2) == List.filled(23, 1)
  expect tab.is_visible(
    "The one who took the postman's letter, and on day 7 saved the apricot stones"
  )
}

test "the life that you left at the last gate has been at the wire on all seven nights" {
  tab = resume(plod(27) + [:meet(:swap)])
  expect tab.texts(css(".journal.far-side p")).count(line => line.starts_with("Met ")) == 7
  tab.click(role(:tab, "Every rider"))
  expect tab.texts(css("tbody tr")).has("The one who took the postman's letter 1 49 7")
}

fn column(tab: BrowserTab, number: Int) -> List<Int> {
  tab.texts(css("tbody td:nth-child({number})")).filter_map(text => text.to_int())
}

test "a rider who's picked from the list has their journal opened" {
  tab = resume(plod(28))
  tab.click(role(:tab, "Every rider"))
  tab.click("The one who wrestled the calf free")
  expect tab.has_text(css(".far-side .parting"), "Got the calf out by hand.")
  expect tab.texts(css(".fate.far-side h3")) == ["the one who wrestled the calf free"]
}

test "after a swap, the riders who share a parting still have names of their own" {
  tab = resume(plod(27) + [:meet(:swap)])
  tab.click(role(:tab, "Every rider"))
  expect Set.of(tab.texts(css("tbody button"))).size == 23
}

test "a pick is forgotten when another tab ends the week another way" {
  tab = resume(plod(28))
  tab.click(role(:tab, "Every rider"))
  tab.click("The one who wrestled the calf free")
  save(tab, plod(27) + [:meet(:swap)])
  expect tab.texts(css(".fate.far-side h3")) == ["the one who took the postman's letter"]
}

test "a rider who cut cards with an empty canteen tells it as a bluff, on the page and in the file" {
  tab = resume(plod(28, seed: 1), seed: 1)
  tab.click(role(:tab, "Every rider"))
  tab.click("The one who went through the mule's pack")
  bluff = "Cut cards for a fiddle on a bluff, staking more water than I had, and won before he found out. It has three strings, which is two more than I can use."
  expect tab.texts(css(".journal.far-side p"))[21] == bluff
  expect tab.texts(css(".fate.far-side .things li")).has("Fiddle")

  tab.click("Keep both journals")
  expect tab.downloads()[0].text().lines().has(bluff)
}
