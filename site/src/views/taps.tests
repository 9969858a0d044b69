import test_tabs { BrowserTab, css, role, wait }

import ../helpers { is_on_screen, resume, save, thing_in }
import ../rules/plod { plod }

with test_tabs

fn words(tab: BrowserTab) -> List<Text> { tab.texts(role(:tooltip)) }

test "the words stand by what was tapped, even if the last tap had the same words" {
  tab = resume(plod(15), is_phone: true)
  for side in [".near-side", ".far-side"] {
    tab.tap(thing_in(side, "Fence pliers"))
    wait(1s)
    (button, box) =
      (tab.bounding_box(thing_in(side, "Fence pliers")), tab.bounding_box(css(".tapped")))
    expect box.x < button.x + button.width / 2.0 < box.x + box.width

    // They're just below it, or else just above.
    expect 0.0 <= max(box.y - (button.y + button.height), button.y - (box.y + box.height)) < 10.0
  }
}

test "one tap presses a button, even one that the words cover" {
  tab = resume(plod(15), is_phone: true)
  tab.tap(thing_in(".near-side", "Spyglass"))
  wait(1s)
  covered = ["Letter for Ada", "Rough opal"].first_where(
    label => tab.bounding_box(css(".tapped"))
      .overlaps(tab.bounding_box(thing_in(".near-side", label)))
  ) else panic("the words cover the thing above or the one below")
  tab.tap(thing_in(".near-side", covered))
  expect tab.texts(css("[aria-pressed=true]")) == [covered]

  tab.tap("Just talk")
  expect tab.is_visible("Break camp") and words(tab).is_empty()
}

test "one tap on a button that has words of its own presses it" {
  tab = resume([], is_phone: true)
  tab.tap("Start over")
  wait(1s)
  tab.tap("Keep riding")
  expect tab.count(css("dialog")) == 0 and words(tab).is_empty()
}

test "the words stay on the screen while a finger scrolls the page" {
  tab = resume(plod(15), is_phone: true)
  tab.tap(css(".banner li:nth-child(5)"))
  tab.finger_down(css(".why"), 20.0, 40.0)
  tab.finger_move(css(".panorama"), 20.0, 100.0)
  tab.finger_up()
  wait(1s)
  expect tab.bounding_box(css(".banner ol")).y < -100.0
  expect words(tab) == ["Day 5: Dust, and a gate"] and is_on_screen(tab, role(:tooltip))
}

test "they stay on it when their element goes off the bottom, too" {
  tab = resume(plod(15), is_phone: true)
  news = css(".near-side .news li", text: "A niece")
  tab.tap(news)
  tab.finger_down(css(".near-side .today"), 20.0, 10.0)
  tab.finger_move(css(".near-side .today"), 20.0, 300.0)
  tab.finger_up()
  wait(1s)
  expect tab.bounding_box(news).y > 900.0 and is_on_screen(tab, role(:tooltip))
}

test "the words stay while you ride to the next scene" {
  tab = resume([], is_phone: true)
  tab.tap("Wrestle it free")
  wait(1s)
  tab.tap("Ride on")
  tab.tap(thing_in("aside", "Rope"))
  wait(3s)
  expect tab.is_visible("A postman on foot") and words(tab) == ["Reaches what an arm can't"]
}

test "the words go at a tap on a disabled button" {
  tab = resume(plod(15), is_phone: true)
  tab.tap(css(".apart"))
  expect words(tab) == ["Company 4, scars 6, pack 12, news 3, water and strength 3"]

  (deals, trade) = (tab.bounding_box(css(".deals")), tab.bounding_box("Trade"))
  tab.finger_down(css(".deals"), 50.0, trade.y - deals.y + 10.0)
  tab.finger_up()
  expect words(tab).is_empty()
}

test "the words go with what they're about" {
  tab = resume(plod(15), is_phone: true)
  tab.tap(css(".apart"))
  save(tab, plod(16))
  wait(1s)
  expect words(tab).is_empty()
}

test "the words make way for the keyboard's" {
  tab = resume(plod(15), is_phone: true)
  tab.tap(css(".apart"))
  tab.press("tab")
  wait(1s)
  expect words(tab) == ["Reaches what an arm can't"]
}

test "a mouse's click leaves no words behind" {
  tab = resume(plod(15))
  tab.click(thing_in(".near-side", "Spyglass"))
  tab.hover(css("h2"))
  wait(1s)
  expect words(tab).is_empty()
}
