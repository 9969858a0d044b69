import test_tabs { BrowserTab, TestColor, css, open_tab, role, wait }

import ./helpers { first_visit, fits_phone_width, is_on_screen, plod_through, resume }
import ./rules/plod { plod }

with test_tabs

test "the page opens on a sunset, and saddling up leads to the first scene" {
  tab = open_tab("/")
  tab.set_frame_rate(4)
  wait(1s)
  expect tab.color_at(css(".panorama"), 640.0, 2.0).b > tab.color_at(css(".panorama"), 640.0, 2.0).r

  tab.click("Saddle up")
  expect tab.is_visible("Riding the wire…") and tab.count(css(".option")) == 0
  wait(3s)
  expect tab.texts(css(".eyebrow")) == ["Day 1 · morning · Clear"]
  expect tab.count(css(".option:enabled")) >= 2
}

test "README.md's example runs as it's shown" {
  tab = first_visit("/?week=30")
  expect tab.is_visible("Someone has sent you week 30.")
  tab.click("Saddle up")
  wait(3s)
  expect tab.is_visible("A calf in the wire")
  if each(true, false) { tab.click("Wrestle it free") } else { tab.press("2") }
  expect tab.texts(css(".story :is(.entry, li, .declined, button)")) == [
    "Got the calf out by hand. It left without a scratch, having given them all to me.",
    "Scar: Wire-cut palm",
    "−1 strength",
    "Across the wire ride the one who cut the wire for the calf, and the one who went for the calf's owner.",
    "Ride on",
  ]
}

test "a choice tells what came of it, and who went the other ways" {
  tab = resume([])
  expect tab.is_visible("A calf in the wire")
  tab.click("Wrestle it free")
  expect tab.texts(css(".changes li")) == ["Scar: Wire-cut palm", "−1 strength"]
  expect tab.texts(css(".declined")) == [
    "Across the wire ride the one who cut the wire for the calf, and the one who went for the calf's owner.",
  ]

  expect tab.texts(css(".scars li")) == ["Wire-cut palm"]
  expect tab.is_visible(role(:img, "Strength: 4 of 6"))
    and tab.is_visible(role(:img, "Water: 5 of 6"))
  expect tab.count(css(".meter .filled")) == 9
  expect tab.name_of(css(".panorama")) == "You ride beside a fence, with 2 other riders beyond it."
}

test "an option that you can't take says what it needs" {
  tab = resume([:choose(1)])
  expect tab.is_disabled("Put salve on his feet")
  expect tab.texts(css(".option small")).filter(text => not text.is_empty())
    == ["with 3 strength", "needs a tin of salve"]
}

test "a double click makes one choice, and doesn't skip what came of it" {
  tab = resume([])

  // This is where the button that rides on will appear.
  tab.point_at("Wrestle it free", 20.0, 32.0)
  tab.double_click("Wrestle it free")
  expect tab.texts(css(".changes li")) == ["Scar: Wire-cut palm", "−1 strength"]
}

test "a reload keeps your place" {
  tab = resume([])
  tab.click("Cut the Company's wire")
  tab.reload()
  expect tab.is_visible("A postman on foot") and tab.texts(css(".things li")).has("Brass key")
}

test "a reload goes on to what's next, and the journal has the last move's words" {
  tab = resume([])
  tab.click("Wrestle it free")
  words = tab.texts(css(".entry"))
  tab.reload()
  expect tab.is_visible("A postman on foot") and tab.count(css(".entry")) == 0
  tab.click("Journal")
  expect words.size == 1 and tab.texts(css(".journal p")) == words
}

test "two tabs ride the same ride" {
  first = resume([])
  second = open_tab("/")
  second.set_frame_rate(4)
  first.click("Wrestle it free")
  second.click("Take the letter off his hands")
  expect first.texts(css(".changes li")) == ["+ Letter for Ada"]
  expect first.texts(css(".scars li")) == ["Wire-cut palm"]
}

test "the ride goes on when nothing can be saved" {
  tab = resume([])
  tab.set_storage_full(true)
  tab.click("Wrestle it free")
  tab.click("Ride on")
  wait(3s)
  expect tab.is_visible("A postman on foot")

  tab.click("Take the letter off his hands")
  expect tab.texts(css(".changes li")) == ["+ Letter for Ada"]
  expect tab.texts(css(".scars li")) == ["Wire-cut palm"]
}

test "a save that can't be read gives the title screen" {
  tab = resume([])
  tab.store(:local, "ride", "\{\"logbook\":7}")
  tab.reload()
  expect tab.is_visible("Saddle up")
  tab.click("Saddle up")
  expect tab.is_visible("Riding the wire…")
}

test "a number key takes an open option, once, and only in a scene" {
  tab = resume([])
  tab.press("4")
  expect tab.is_visible("A calf in the wire")
  tab.press("2")
  tab.press("1")
  expect tab.texts(css(".changes li")) == ["Scar: Wire-cut palm", "−1 strength"]

  tab.press("enter")
  tab.press("1")
  wait(3s)
  tab.press("3")
  expect tab.is_visible("A postman on foot")
}

test "a number key does nothing behind the open journal" {
  tab = resume([])
  tab.click("Journal")
  tab.press("2")
  tab.press("escape")
  expect tab.is_visible("A calf in the wire")
}

test "on every screen, the keyboard can reach whatever has a tooltip" {
  tab = resume(plod(each(0, 18, 19, 28)))
  expect tab.count(css("[data-tip]")) > 0
  expect tab.count(css("[data-tip]:not(button:enabled, [tabindex='0'])")) == 0
}

// A selector for each element that has a tooltip.
fn tipped(tab: BrowserTab) -> List<Text> {
  var found: List<Text> = [".apart"]
  for list in [".banner", "aside", ".near-side", ".far-side"] {
    for row in ["ol", ".things", ".news"] {
      for place in 1..=tab.count(css("{list} {row} li")) {
        item = "{list} {row} li:nth-child({place})"
        found.push("{item}[data-tip], {item} [data-tip]")
      }
    }
  }

  // This comes last, since it opens a dialog.
  found.push("nav [data-tip]")
  found.filter(selector => tab.count(css(selector)) == 1)
}

test "on every screen, a tap shows whatever has a tooltip, wholly on a phone's screen" {
  set_time_limit(120s)
  tab = resume(plod(each(18, 19, 28)), is_phone: true)
  tab.set_frame_rate(1)
  selectors = tipped(tab)
  expect selectors.size == tab.count(css("[data-tip]"))
  for selector in selectors {
    words = tab.attribute(css(selector), "data-tip") else panic("it has a tooltip")
    tab.tap(css(selector))
    expect tab.texts(css("[role=tooltip]")) == [words]
    expect is_on_screen(tab, css("[role=tooltip]"))
  }
}

test "no screen is wider than a phone" {
  tab = resume(plod(each(0, 18, 19, 28)))
  tab.resize(360, 740)
  wait(200ms)
  expect not tab.overflows_horizontally(css("html"))
}

test "a long name fits a phone wherever it's shown" {
  set_time_limit(120s)
  name = "one who walked so the postman could ride, and on day 4 drove the cattle off the wire"
  tab = resume(plod(27, seed: 121, swaps: [2, 5]), seed: 121)
  tab.set_frame_rate(2)
  tab.resize(390, 800)
  expect tab.has_text(css("h2"), name) and fits_phone_width(tab, css("h2"))

  tab.click("Read their journal")
  expect fits_phone_width(tab, css("dialog")) and fits_phone_width(tab, css(".journal.far-side h3"))
  tab.click("Close")
  wait(1s)
  tab.click("Just talk")
  expect tab.has_text(css(".entry"), name) and fits_phone_width(tab, css(".entry"))

  wait(1s)
  tab.click("Ride in")
  for title in [".fate.far-side h3", ".journal.far-side h3"] {
    expect tab.has_text(css(title), name) and fits_phone_width(tab, css(title))
  }

  tab.click(role(:tab, "Every rider"))
  expect tab.is_visible("The {name}") and fits_phone_width(tab, css("tbody [aria-current=true]"))
}

test "the picture holds still for someone who has asked for less motion" {
  tab = open_tab("/")
  tab.set_frame_rate(4)
  wait(1s)
  moving = fence_colors(tab)
  wait(1s)
  expect fence_colors(tab) != moving

  tab.set_reduced_motion(true)
  wait(1s)
  still = fence_colors(tab)
  wait(1s)
  expect fence_colors(tab) == still
}

fn fence_colors(tab: BrowserTab) -> List<TestColor> {
  List.filled_by(12, step => tab.color_at(css(".panorama"), 100.0 + 12.0 * F64(step), 345.0))
}

test "nothing that's done at random breaks the page" {
  set_time_limit(120s)
  tab = resume(plod(each(7, 26)))
  tab.set_frame_rate(2)
  tab.run_random_steps(40)
}

test "a whole week can be ridden from the title to the two journals" {
  set_time_limit(120s)
  tab = open_tab("/")
  tab.set_frame_rate(1)
  tab.click("Saddle up")
  wait(3s)
  plod_through(tab, swaps: [5])
  expect tab.count(css(".journal p")) == 56 and tab.count(css(".parting")) == 2
  tab.click("Ride another week")
  tab.click("Erase this week")
  wait(3s)
  expect tab.texts(css(".eyebrow")) == ["Day 1 · morning · Clear"]
}
