import test_tabs { BrowserTab, css, role, wait }

import ../helpers { is_on_screen, resume, save, thing_in }
import ../rules/life { Deal }
import ../rules/logbook { Logbook }
import ../rules/plod { plod, plod_on, usual_seed }

with test_tabs

fn need_of(tab: BrowserTab, option: Str) -> List<Text> {
  tab.texts(css(".option[aria-label='{option}'] small"))
}

test "an option that needs a companion is closed without one, so just one rider parts from you" {
  tab = resume([], seed: 14)
  expect tab.is_visible("Somebody's ewes")
  expect need_of(tab, "Send the dog round them") == ["needs the yellow dog"]
  tab.click("Turn them yourself")
  expect tab.texts(css(".declined"))
    == ["Across the wire rides the one who pointed the boy after his ewes."]
  expect tab.name_of(css(".panorama")) == "You ride beside a fence, with 1 other rider beyond it."
}

test "an option names the thing that it takes, but doesn't give away the news that it needs" {
  tab = resume([], seed: 3)
  expect tab.is_visible("The inspector")
  expect need_of(tab, "Say that you know what he is") == ["needs the right news"]
  expect need_of(tab, "Hand over the watch") == ["with father's watch"]
}

test "a choice's changes list company, then things, then strength" {
  tab = resume(plod(17))
  tab.click("“Go on, Biscuit.”")
  expect tab.texts(css(".changes li")) == ["Yellow dog leaves", "+ Can of peaches", "+1 strength"]
}

test "with a mule beside you, the one on the trail is a second mule, which doesn't stay" {
  tab = resume(plod(5, seed: 50), seed: 50)
  expect tab.texts(css(".companions li")).has("Gray mule")
  expect tab.texts(css(".story .text"))[0].starts_with("A second gray mule stands across the trail")

  tab.click("Rope it and bring it along")
  expect tab.texts(css(".entry")) == [
    "Put my rope on a second mule. It ate the rope, saw how the first one lives, and didn't stay.",
  ]
  expect tab.texts(css(".changes li")) == ["− Rope"]
  expect tab.texts(css(".companions li")).count(it => it == "Gray mule") == 1
}

test "a rider's first mule is just a mule, which follows them" {
  tab = resume([], seed: 1)
  expect tab.texts(css(".story .text"))[0].starts_with("A gray mule stands across the trail")
  tab.click("Rope it and bring it along")
  expect tab.texts(css(".entry"))
    == ["Put my rope on a mule. It ate the rope, and then followed me anyway."]
}

test "an entry names the thing that you had already, and still does once it's traded away" {
  tab = resume(plod(9))
  tab.click("Try your key")
  expect tab.texts(css(".changes li")).first_items(2) == ["+ Oilskin slicker", "− Brass key"]
  entry = "The key fit. Inside were a slicker, a spyglass, and a map of the fence that is pasted end to end in a ring. I had a spyglass already."
  expect tab.texts(css(".entry")) == [entry]

  wait(1s)
  tab.click("Make camp")
  wait(3s)
  tab.click(thing_in(".near-side", "Spyglass"))
  tab.click(thing_in(".far-side", "Silver dollar"))
  tab.click("Trade")
  expect not tab.texts(css(".things li")).has("Spyglass")
  tab.click("Journal")
  expect tab.texts(css(".journal.near-side p"))[9] == entry
}

fn resume_at_size(width: Int, height: Int, beat: Int) -> BrowserTab {
  tab = resume(plod(beat), is_phone: width < 1000)
  tab.set_frame_rate(2)
  tab.resize(width, height)
  tab
}

fn scrolled(tab: BrowserTab) -> F64 { -tab.bounding_box(css(".page")).y }

test "on a short phone, all of a deal's entry is on the screen, and Enter goes on" {
  (width, height, night, deal) = each(
    (375, 553, 7, "Swap places"),
    (375, 553, 7, "Just talk"),
    (375, 553, 6, "Just talk"),
    (667, 331, 4, "Just talk"),
  )
  tab = resume_at_size(width, height, night * 4 - 1)
  tab.tap(deal)
  wait(1s)
  expect is_on_screen(tab, css(".entry"), size: (width, height))
  if deal == "Swap places" {
    expect tab.texts(css(".entry"))[0].starts_with("Met the one who took the postman's letter.")
  }

  tab.press("enter")
  expect tab.count(css(".entry")) == 0
}

test "on a wide screen, the page doesn't scroll after a deal" {
  tab = resume_at_size(1280, 800, 27)
  tab.click(each("Swap places", "Just talk"))
  wait(1s)
  expect is_on_screen(tab, css(".entry"), size: (1280, 800)) and scrolled(tab) == 0.0
}

// Every way to come to an entry.
type Way = key_at_top | key_at_bottom | button | talk | trade | swap | turning | their_way

// Brings the page to where the reader would have it, and returns the key that makes the move.
fn get_ready(tab: BrowserTab, way: Way) -> Str {
  match way {
    :key_at_top | :key_at_bottom => {
      tab.scroll_by(css("h2"), 0.0, if way == :key_at_top { -2000.0 } else { 2000.0 })
      return "2"
    }
    :button => tab.focus("Get down in the shack")
    :talk => tab.focus("Just talk")
    :trade => {
      tab.click(thing_in(".near-side", "Rope"))
      tab.click(thing_in(".far-side", "Fence pliers"))
      tab.focus("Trade")
    }
    :swap => tab.focus("Swap places")
    :turning => {
      tab.click(role(:tab, "Your turnings"))
      tab.focus(css(".turnings button", text: "Follow her tracks backward"))
    }
    :their_way => tab.focus("Ride their way")
  }

  "enter"
}

table beat_for(way: Way) -> Int {
  :key_at_top or :key_at_bottom or :button => 20
  :talk or :trade or :swap                 => 19
  :turning or :their_way                   => 28
}

test "however an entry comes, on any screen, it shows, and the page moves only if it has to" {
  set_time_limit(120s)

  // The last is like a phone with large text, where an entry is taller than the screen.
  (width, height) = each((375, 553), (667, 331), (390, 800), (1280, 800), (240, 110))
  way = each(Way.all)
  tab = resume_at_size(width, height, beat_for(way))
  key = get_ready(tab, way)
  wait(1s)

  // A new ride opens at the top of the page.
  was_at = if way is :turning | :their_way { 0.0 } else { scrolled(tab) }
  tab.press(key)
  wait(1s)

  (entry, screen) = (tab.bounding_box(css(".entry")), F64(height))
  expect if entry.height > screen {
    0.0 <= entry.y < 1.0
  } else {
    is_on_screen(tab, css(".entry"), size: (width, height))
  }

  // The browser has to give up any scroll that's past the end of a shorter page.
  left_at = min(was_at, tab.bounding_box(css(".page")).height - screen)
  top = entry.y + scrolled(tab) - left_at
  if top >= 0.0 and top + entry.height <= screen { expect scrolled(tab).is_near(left_at, 1.0) }

  tab.press("enter")
  expect tab.count(css(".entry")) == 0
}

// The entry for a choice, once it's been seen to read the same in the journal.
fn entry_for(tab: BrowserTab, option: Str) -> Text {
  tab.click(option)
  entry = tab.texts(css(".entry"))[0]
  tab.click("Journal")
  expect tab.texts(css(".journal p")).last() == entry
  tab.click("Close")
  entry
}

test "the fire and the seep say that they filled your canteen only if it's full" {
  (fire, seep) = ("Beat it out with your blanket", "Dig it out for the water")
  (seed, beat, option, words, water): (u32, Int, Str, Str, Int) = each(
    (44, 16, fire, "filled my canteen", 3),
    (44, 21, seep, "filled up", 5),
    (0, 16, fire, "The family filled my canteen", 6),
    (30, 25, seep, "filled up", 6),
  )
  tab = resume(plod(beat, seed: seed), seed: seed)
  entry = entry_for(tab, option)
  expect tab.is_visible(role(:img, "Water: {water} of 6"))
  expect entry.contains(words) == (water == 6)
  if option == fire { expect tab.texts(css(".things li")).has("Oilskin slicker") }
}

test "you tell time by the sun only if the watch that bought the dog was your last" {
  (deal, left) = each((Deal.trade(:rope, :watch), 1), (Deal.talk, 0))
  log = plod_on(Logbook { seed: usual_seed, moves: plod(15) + [:meet(deal)] }, beat: 17)
  tab = resume(log.moves)
  entry = entry_for(tab, "Buy the dog with father's watch")
  expect tab.texts(css(".things li")).count(it => it == "Father's watch") == left
  expect if left == 0 {
    entry.ends_with("I tell time by the sun now.")
  } else {
    not entry.contains("sun")
  }

  ended = plod_on(Logbook { ..log, moves: log.moves + [:choose(1)] })
  save(tab, ended.moves)
  tab.click("Keep both journals")
  expect tab.downloads()[0].body.contains("\n{entry}\n")
}
