import test_tabs { css, role, wait }

import ../helpers { go_back, plod_through, resume }
import ../rules/plod { plod }

with test_tabs

test "the forecast names each day's weather and gates, and marks today" {
  tab = resume(plod(5))
  expect tab.name_of(css("li[aria-current=true]")) == "Day 2: Rain, and a gate"
  expect tab.name_of(css(".banner li:nth-child(3)")) == "Day 3: Frost"
  expect tab.count(css(".banner li.past")) == 1
}

test "the journal is empty at first, and then has what you did" {
  tab = resume([])
  tab.click("Journal")
  expect tab.texts(css(".journal p")) == ["Nothing has happened yet."]
  tab.click("Close")
  tab.click("Wrestle it free")
  tab.click("Journal")
  expect tab.texts(css(".journal p"))
    == ["Got the calf out by hand. It left without a scratch, having given them all to me."]
}

test "at camp, the visitor's journal lies beside yours" {
  tab = resume([:choose(1), :choose(0), :make_camp])
  tab.click("Journal")
  expect tab.texts(css(".journal h3"))
    == ["Your journal", "The journal of the one who went for the calf's owner"]
  expect tab.has_text(css(".far-side .parting"), "Tracked down the calf's owner")
}

test "starting over asks first" {
  tab = resume([:choose(1)])
  tab.click("Start over")
  tab.click("Keep riding")
  expect tab.is_visible("A postman on foot")

  wait(1s)
  tab.click("Start over")
  tab.click(role(:button, "Give it up"))
  tab.reload()
  expect tab.is_visible("Saddle up")
}

test "starting over in a week's only ride says that all of it will be lost" {
  tab = resume(plod(1))
  tab.click("Start over")
  expect tab.texts(css("dialog :is(h2, p, button)")) == [
    "Give up this ride?",
    "Every rider and journal from this week will be lost.",
    "Keep riding",
    "Give it up",
  ]
}

test "starting over asks about a later ride alone, and at its ending about the whole week" {
  set_time_limit(120s)
  tab = resume(plod(28))
  tab.set_frame_rate(1)
  go_back(tab, "Follow her tracks backward")
  tab.click("Start over")
  expect tab.texts(css("dialog :is(h2, p)"))
    == ["Give up this ride?", "Only ride 2 will be lost. You'll return to the ending of ride 1."]
  tab.click("Keep riding")

  plod_through(tab, from: 14)
  tab.click("Start over")
  expect tab.texts(css("dialog :is(h2, p)"))
    == ["Give up this week?", "This week's 2 rides will be lost, with their journals and maps."]
}

test "the keyboard reaches the forecast, and shows a day's words" {
  tab = resume([])
  tab.focus("Journal")
  for _ in 0..3 { tab.press("shift+tab") }

  wait(1s)
  expect tab.texts(role(:tooltip)) == ["Day 5: Dust, and a gate"]
}
