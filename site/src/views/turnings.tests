import test_tabs { BrowserTab, css, role, wait }

import ../helpers { go_back, resume }
import ../rules/plod { plod }

with test_tabs

test "your turnings are your fourteen choices, with a button for each open option you declined" {
  tab = resume(plod(28))
  tab.click(role(:tab, "Your turnings"))
  expect tab.count(css(".turnings li")) == 14 and tab.count(css(".turnings button")) == 23
  expect tab.texts(css(".turnings li:nth-child(2) :is(p, h3, button)")) == [
    "Day 1 · afternoon",
    "A postman on foot",
    "Take the letter off his hands",
    "Put him on your horse and walk",
    "Just ask about the road ahead",
  ]
}

test "going back asks nothing, takes the option at once, and leaves the journal before it alone" {
  tab = resume(plod(28))
  before = tab.texts(css(".journal.near-side p"))[..13].list()
  go_back(tab, "Follow her tracks backward")
  expect tab.count(css("dialog")) == 0 and tab.texts(css(".changes li")).has("+ Lantern")
  expect tab.texts(css(".eyebrow")) == ["Day 4 · afternoon · White heat"]
  entry = tab.texts(css(".entry"))
  tab.click("Journal")
  expect entry.size == 1 and tab.texts(css(".journal p")) == before + entry
}

test "after a swap, the turnings are the ones that you rode, and not your journal's" {
  tab = resume(plod(28, swaps: [2]))
  expect tab.texts(css(".journal.near-side p"))[0].starts_with("Tracked down the calf's owner")
  tab.click(role(:tab, "Your turnings"))
  taken = tab.texts(css(".turnings .taken"))
  expect taken.size == 15 and taken[0] == "Cut the Company's wire"
  expect tab.texts(css(".turnings li:nth-child(5) :is(p, h3, button)"))
    == ["Day 2 · night", "At the gate", "Swapped places with the one who went for the calf's owner"]
}

test "a trade is listed between the choices" {
  tab = resume(plod(3) + [:meet(:trade(:watch, :rope))] + plod(28)[4..])
  tab.click(role(:tab, "Your turnings"))
  expect tab.texts(css(".turnings .taken"))[2].starts_with("Traded father's watch for a rope with ")
}

fn pick(tab: BrowserTab, deeds: Str) {
  tab.click(role(:tab, "Every rider"))
  tab.click(css("tbody button", showing: deeds))
  wait(1s)
}

test "the picked rider's way can be ridden, unless they set out first" {
  tab = resume(plod(28, swaps: [2]))
  tab.click(role(:tab, "Every rider"))
  tab.click("The one who cut the wire for the calf")
  expect tab.texts(css(".fate.far-side h3")) == ["the one who cut the wire for the calf"]
  expect not tab.is_visible("Ride their way")

  wait(1s)
  pick(tab, "gave up the opal")
  tab.click("Ride their way")
  expect tab.texts(css(".eyebrow")) == ["Day 3 · afternoon · Frost"]
  expect tab.texts(css(".changes li")).has("− Rough opal")
  expect tab.has_text(css(".declined"), "the one who fed the robber")
  tab.click("Journal")
  expect tab.texts(css(".journal p"))[7].contains("We opened the gate and changed places.")
}

test "the keyboard goes back, and a held Enter doesn't skip what came of it" {
  tab = resume(plod(28))
  tab.focus(role(:tab, "Two journals"))
  tab.press("end")
  for _ in 0..3 {
    if not tab.is_focused("Wrestle it free") { tab.press("tab") }
  }

  tab.key_down("enter")
  tab.key_repeat("enter")
  tab.key_up("enter")
  expect tab.texts(css(".changes li")) == ["Scar: Wire-cut palm", "−1 strength"]
  expect tab.is_focused("Ride on")
}
