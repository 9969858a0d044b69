import test_tabs { css, role, wait }

import ../helpers { plod, resume }

with test_tabs

test "the forecast names each day's weather and gates, and marks today" {
  tab = resume(plod(5))
  expect tab.name_of(css("li[aria-current=true]")) == "Day 2: Rain, and a gate"
  expect tab.name_of(css(".banner li:nth-child(3)")) == "Day 3: Frost"
  expect tab.count(css(".banner li.past")) == 1
}

test "the journal is empty at first, and then has what you did" {
  tab = resume([])
  tab.click("Journal")
  expect tab.texts(css(".journal p")) == ["Nothing has happened yet."]
  tab.click("Close")
  tab.click("Wrestle it free")
  tab.click("Journal")
  expect tab.texts(css(".journal p"))
    == ["Got the calf out by hand. It left without a scratch, having given them all to me."]
}

test "at camp, the visitor's journal lies beside yours" {
  tab = resume([:choose(1), :choose(0), :make_camp])
  tab.click("Journal")
  expect tab.texts(css(".journal h3"))
    == ["Your journal", "The journal of the one who went for the calf's owner"]
  expect tab.has_text(css(".far-side .parting"), "Tracked down the calf's owner")
}

test "starting over asks first" {
  tab = resume([:choose(1)])
  tab.click("Start over")
  tab.click("Keep riding")
  expect tab.is_visible("A postman on foot")

  wait(1s)
  tab.click("Start over")
  tab.click(role(:button, "Give it up"))
  tab.reload()
  expect tab.is_visible("Saddle up")
}

test "the keyboard reaches the forecast, and shows a day's words" {
  tab = resume([])
  tab.focus("Journal")
  for _ in 0..3 { tab.press("shift+tab") }

  wait(1s)
  expect tab.texts(role(:tooltip)) == ["Day 5: Dust, and a gate"]
}
