import test_tabs { css, wait }

import ../helpers { plod, resume }

with test_tabs

test "the last night leads to the end of the week, beside that night's visitor" {
  tab = resume(plod(27))
  visitor = tab.texts(css("h2 em"))[0]
  tab.click("Just talk")
  wait(1s)
  tab.click("Ride in")
  expect tab.texts(css(".fate h3")) == ["You", visitor]
  expect tab.texts(css(".journal h3")) == ["Your journal", "The journal of {visitor}"]
}

test "the two journals have the same weather, and are word for word the same up to the parting" {
  tab = resume(plod(28))
  (yours, theirs) = (tab.texts(css(".journal.near-side p")), tab.texts(css(".journal.far-side p")))
  shared = yours.common_prefix(theirs).size
  expect yours.size == 28 and theirs.size == 28 and shared > 0
  expect tab.texts(css(".journal .shared")) == yours[..shared] + theirs[..shared]
  expect tab.texts(css(".journal .parting")) == [yours[shared], theirs[shared]]

  days: List<Text> = [
    "Day 1 · Clear",
    "Day 2 · Rain",
    "Day 3 · Frost",
    "Day 4 · White heat",
    "Day 5 · Dust",
    "Day 6 · Thunderstorm",
    "Day 7 · Hard wind",
  ]
  expect tab.texts(css(".journal h4")) == days + days
}

test "the file has both journals and both fates, as the page shows them" {
  tab = resume(plod(28))
  tab.click("Keep both journals")
  (yours, theirs) = tab.downloads()[0].text().cut_text("== The journal of")
  for line in tab.texts(css(":is(.journal, .fate).near-side p")) { expect yours.lines().has(line) }
  for line in tab.texts(css(":is(.journal, .fate).far-side p")) {
    expect (theirs else "").lines().has(line)
  }
}

test "the same week can be ridden again from its first morning" {
  tab = resume(plod(28))
  tab.click("Ride this week again")
  wait(3s)
  expect tab.is_visible("A calf in the wire") and tab.count(css(".things li")) == 4
}
