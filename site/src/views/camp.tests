import test_tabs { css, role, wait }

import ../helpers { resume, save, thing_in }
import ../rules/logbook { Move }
import ../rules/plod { plod }

with test_tabs

// You wrestle the calf and take the letter. The visitor went for the calf's owner, and then asked
// the postman the way.
const first_camp: List<Move> = [:choose(1), :choose(0), :make_camp]

test "the camp names the visitor, and says where you parted and how far apart you are" {
  tab = resume([:choose(1), :choose(0)])
  tab.click("Make camp")
  wait(3s)
  expect tab.texts(css("h2")) == ["At the wire is the one who went for the calf's owner"]
  expect tab.has_text(
    css(".why"),
    "until the morning of day 1, when you wrestled the calf free. Of the 4 riders",
  )

  // One scar, a letter and a dollar, three pieces of news, and one each of water and strength.
  expect tab.texts(css(".apart")) == ["12 apart"]
  expect tab.attribute(css(".apart"), "data-tip")
    == "Company 0, scars 3, pack 4, news 3, water and strength 2"
  expect tab.is_visible("Tomorrow: Rain. You'll want an oilskin slicker.")
}

test "a visitor who parted from you on a later day is told of by that day, and not by tonight's" {
  tab = resume(plod(19, seed: 29), seed: 29)
  expect tab.texts(css("h2")) == ["At the wire is the one who went round the fire"]
  expect tab.texts(css(".why")) == [
    "You were one person until the morning of day 3, when you beat out the grass fire. Of the 17 riders out there, none is farther from you tonight: 26 apart.",
  ]
}

test "each side shows its own rider, and marks what the other lacks" {
  tab = resume(first_camp)
  expect tab.texts(css(".near-side dd li:not(.shared)")) == ["Letter for Ada", "Wire-cut palm"]
  expect tab.texts(css(".far-side .things li:not(.shared)")) == ["Silver dollar"]
  expect tab.count(css(".far-side .news li")) == 3 and tab.count(css(".near-side .news li")) == 0
  expect tab.name_of(css(".near-side .fact:first-child .meter")) == "Water: 4 of 6"
  expect tab.name_of(css(".far-side .fact:first-child .meter")) == "Water: 3 of 6"
}

test "you look for a place to camp, and are then told how to trade" {
  tab = resume(plod(2))
  tab.click("Make camp")
  expect tab.texts(css(".traveling")) == ["Looking for a place to camp…"]
  wait(3s)
  expect tab.texts(css(".offer")) == ["To trade, pick one thing from each pack."]
  tab.click(thing_in(".near-side", "Father's watch"))
  expect tab.texts(css(".offer")) == ["You'd give father's watch. Pick one of theirs."]
}

test "a trade moves one thing each way, and ends the night" {
  tab = resume(first_camp)
  tab.click(thing_in(".near-side", "Father's watch"))
  tab.click(thing_in(".far-side", "Silver dollar"))
  expect tab.texts(role(:status)).has("Give father's watch, and get a silver dollar.")
  tab.click("Trade")
  expect tab.texts(css(".things li"))
    == ["Rope", "Fence pliers", "Wool blanket", "Letter for Ada", "Silver dollar"]
  expect not tab.is_visible("Trade") and tab.is_visible("Break camp")
}

test "there's no trade until two different things are picked" {
  tab = resume(first_camp)
  tab.click(thing_in(".near-side", "Rope"))
  expect tab.is_disabled("Trade")
  tab.click(thing_in(".far-side", "Rope"))
  expect tab.is_disabled("Trade") and tab.is_visible("That would change nothing.")
  tab.click(thing_in(".far-side", "Silver dollar"))
  expect tab.is_enabled("Trade")
    and tab.texts(css("[aria-pressed=true]")) == ["Rope", "Silver dollar"]

  wait(1s)
  tab.click(thing_in(".near-side", "Rope"))
  expect tab.is_disabled("Trade")
}

test "a trade that's picked and not made moves nothing, and is forgotten by the next camp" {
  tab = resume(first_camp)
  tab.click(thing_in(".near-side", "Rope"))
  tab.click(thing_in(".far-side", "Silver dollar"))
  tab.click("Just talk")
  expect tab.texts(css(".things li")).has("Rope")
    and not tab.texts(css(".things li")).has("Silver dollar")

  tab.click("Break camp")
  for next in ["Ride on", "Make camp"] {
    wait(3s)
    tab.click(css(".option:last-child"))
    wait(1s)
    tab.click(next)
  }

  wait(3s)
  expect tab.is_disabled("Trade") and tab.count(css("[aria-pressed=true]")) == 0
}

test "places can't be swapped without a gate" {
  tab = resume(first_camp)
  expect tab.is_disabled("Swap places") and tab.is_visible("There's no gate until day 2.")
}

test "the camp tells of tonight's gate, or of the next" {
  (night, words) = each(
    (2, "There's a gate. Take their life, and leave them yours."),
    (3, "There's no gate until day 5."),
  )
  expect resume(plod(night * 4 - 1)).texts(css("#gate")) == ["{words}"]
}

test "a clear tomorrow needs no advice" {
  expect resume(plod(15, seed: 15), seed: 15).texts(css(".tomorrow")) == ["Tomorrow: Clear."]
}

test "the last night says nothing of tomorrow" {
  tab = resume(plod(27))
  expect tab.is_visible("Just talk") and not tab.screen().contains("Tomorrow")
}

test "at a gate, you take the visitor's pack, company and scars" {
  tab = resume(plod(19))
  kinds = ":is(.things, .companions, .scars) li"
  (yours, visitors) = (tab.texts(css(".near-side {kinds}")), tab.texts(css(".far-side {kinds}")))
  name = tab.texts(css("h2 em"))[0]
  tab.click("Swap places")
  expect tab.texts(css(kinds)) == visitors and visitors != yours
  expect tab.has_text(css(".declined"), "You are now {name},")
}

test "after a swap, the visitor's journal is yours, and both journals tell of the gate" {
  tab = resume(plod(7))
  tab.click("Read their journal")
  (yours, visitors) =
    (tab.texts(css(".journal.near-side p")), tab.texts(css(".journal.far-side p")))
  tab.click("Close")
  wait(1s)
  tab.click("Swap places")

  gate = "We opened the gate and changed places. The handwriting from here on is much the same."
  entry = "Met the one who cut the wire for the calf. {gate}"
  expect tab.texts(css(".entry")) == [entry]
  expect tab.texts(css(".changes li")) == ["News: A comet is due, low in the west."]

  tab.click("Journal")
  expect tab.texts(css(".journal.near-side p")) == visitors + [entry]
  expect tab.texts(css(".journal.far-side p"))
    == yours + ["Met the one who went for the calf's owner. {gate}"]
}

test "at a camp after a swap, it's your new life that's compared with the visitor's" {
  tab = resume(plod(19) + [:meet(:swap), :choose(2), :choose(1), :make_camp])
  expect tab.texts(css(".near-side dd li:not(.shared)")) == [
    "Father's watch", "Oilskin slicker", "Yellow parasol", "Lantern", "Dust goggles", "Gray mule",
    "Cracked rib", "Limp", "Frostbit ear", "Wire-cut palm",
  ]
  expect tab.texts(css(".far-side dd li:not(.shared)")) == [
    "Wool blanket", "Silver dollar", "Letter for Ada", "Can of peaches", "Nanny goat", "Dust cough",
    "Company sold", "The ford", "The comet", "Split rock",
  ]

  // Two companions, five scars, nine things, four pieces of news and seven supplies.
  expect tab.texts(css(".apart")) == ["52 apart"]
  expect tab.is_visible("Tomorrow: Hard wind. You have dust goggles for it.")
  expect tab.is_visible("There's no gate until day 7.")
}

test "after a swap, new riders are named for the options that you declined in your new life" {
  tab = resume(plod(19) + [:meet(:swap)])
  tab.click("Mend it anyway")
  expect tab.texts(css(".declined")) == [
    "Across the wire ride the one who hid from the lightning, and the one who drove the cattle off the wire.",
  ]
}

test "a scar that both riders have isn't marked as a difference" {
  tab = resume(plod(19))
  expect tab.texts(css(".far-side .scars .shared")) == ["Cracked rib", "Frostbit ear"]
}

// You come to the third camp with a rope in the first and the fourth place of your pack.
fn two_ropes() -> List<Move> { plod(3) + [:meet(:trade(:watch, :rope))] + plod(11)[4..] }

test "the second of a pair is marked as a difference" {
  tab = resume(two_ropes())
  expect tab.texts(css(".far-side .things li")).count(it => it == "Rope") == 1
  expect tab.texts(css(".near-side .things .shared")).has("Rope")
  expect tab.texts(css(".near-side .things li:not(.shared)")).has("Rope")
}

test "the second of a pair can be picked, and traded" {
  tab = resume(two_ropes())
  second = css(".near-side .things li:nth-child(4) button")
  tab.click(second)
  expect tab.attribute(second, "aria-pressed") == "true"

  tab.click(thing_in(".far-side", "Fence pliers"))
  tab.click("Trade")
  expect tab.texts(css(".changes li")).first_items(2) == ["+ Fence pliers", "− Rope"]
  expect tab.texts(css(".things li")).count(it => it == "Rope") == 1
}

test "in either pack, the thing that was clicked last is the one that's picked" {
  side = each("near-side", "far-side")
  tab = resume(two_ropes())
  tab.set_frame_rate(1)
  for place in 1..=tab.count(css(".{side} .things li")) {
    button = css(".{side} .things li:nth-child({place}) button")
    tab.click(button)
    expect tab.attribute(button, "aria-pressed") == "true"
    expect tab.count(css("[aria-pressed=true]")) == 1
  }
}

test "a pick from the end of your pack does no harm when a shorter pack takes its place" {
  is_swap = each(true, false)
  tab = resume(plod(19))
  tab.click(css(".near-side .things li:nth-child(8) button"))
  if is_swap { tab.click("Swap places") } else { save(tab, plod(19, seed: 29), seed: 29) }
  expect tab.count(css(".things li:nth-child(8)")) == 0
  expect tab.count(css("[aria-pressed=true]")) == 0
}

test "the visitor stays after the deal, even if another rider has become more different" {
  // The news that crosses on this night is enough to do that.
  tab = resume(plod(7))
  tab.click("Just talk")
  tab.click("Journal")
  expect tab.texts(css(".journal.far-side h3"))
    == ["The journal of the one who went for the calf's owner"]
}

test "each side tells of its own day, and the visitor's journal can be read" {
  tab = resume(first_camp)
  expect tab.texts(css(".today")) == [
    "Today you wrestled the calf free, and took the postman's letter.",
    "Today they went for the calf's owner, and asked the postman the way.",
  ]
  tab.click("Read their journal")
  expect tab.has_text(css(".journal.far-side"), "Got the road ahead from a postman")
}

test "the same weather falls differently on the two sides, and tomorrow's is foretold" {
  tab = resume(plod(19))
  expect tab.texts(css(".dusk p")) == [
    "“Dust till sundown. Breathed a good deal of somebody's farm.”",
    "“Dust till sundown. The goggles held.”",
  ]
  expect tab.texts(css(".far-side .changes li")) == ["−1 water", "+1 strength"]
  expect tab.has_text(css(".near-side .today"), "Today you went into the dust, and")
  expect tab.is_visible("Tomorrow: Thunderstorm. You have an oilskin slicker for it.")
}

test "the camp promises no news from a rider who has none" {
  tab = resume(first_camp)
  expect tab.count(css(".near-side .news li")) == 0
  expect tab.texts(css(".deals small")).last() == "Either way, they pass on one piece of news."
}

const calf_cutter = "the one who cut the wire for the calf"

test "two visitors from your old life have two names, at the wire and in the journals" {
  (night, name) = each(
    (3, "the one who wrestled the calf free"),
    (4, "{calf_cutter}, and on day 1 walked so the postman could ride"),
    (6, "{calf_cutter}, and on day 1 asked the postman the way"),
  )
  tab = resume(plod(night * 4 - 1, swaps: [2, 5]))
  expect tab.texts(css("h2")) == ["At the wire is {name}"]
  tab.click("Read their journal")
  expect tab.texts(css(".journal.far-side h3")) == ["The journal of {name}"]

  tab.click("Close")
  wait(1s)
  tab.click("Just talk")
  expect tab.texts(css(".entry"))[0].starts_with("Met {name}. ")
}

test "after a swap into a life with a long name, you're told that name" {
  tab = resume(plod(27, swaps: [2, 5]))
  tab.click("Swap places")
  expect tab.texts(css(".declined")) == [
    "You are now {calf_cutter}, and on day 1 asked the postman the way, with that pack, those scars and that journal.",
  ]
}

test "on a phone, a tap shows the words of a piece of news, a day or a thing, until the next" {
  tab = resume(plod(15), is_phone: true)
  tab.tap(css(".near-side .news li", text: "A niece"))
  wait(5s)
  expect tab.texts(role(:tooltip)) == ["Your sister has had a girl, and named her for you."]

  tab.tap(css(".banner li:nth-child(5)"))
  expect tab.texts(role(:tooltip)) == ["Day 5: Dust, and a gate"]

  tab.tap(thing_in(".near-side", "Spyglass"))
  expect tab.texts(css("[aria-pressed=true]")) == ["Spyglass"]
  expect tab.texts(role(:tooltip)) == ["Shows trouble while it's still small"]

  tab.tap(css("h2"))
  expect tab.count(role(:tooltip)) == 0
}
