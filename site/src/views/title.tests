// Opening a link to a week.
import test_tabs { BrowserTab, css, open_tab, wait }

import ../helpers { first_visit, is_on_screen, plod_through, resume, resume_all, save, saved }
import ../rules/logbook { Logbook }
import ../rules/plod { one_ride, plod, three_rides }
import ../rules/shelf { Shelf }

with test_tabs

const sent_30 = "Someone has sent you week 30."
const no_week = "That link doesn't name a week."

fn invitation(tab: BrowserTab) -> List<Text> { tab.texts(css(".invitation")) }

fn saved_seed(tab: BrowserTab) -> u32 { saved(tab).first?.seed else panic("no ride is saved") }

fn saddle_up(tab: BrowserTab) {
  tab.click("Saddle up")
  wait(3s)
}

// From the ending, sends the week to a friend, who opens the link.
fn friend_of(tab: BrowserTab) -> BrowserTab {
  tab.set_frame_rate(1)
  tab.click("Send this week")
  link = tab.copied() else panic("nothing was copied")
  first_visit(link.strip_prefix("https://page.test") else panic("it's another site's"))
}

fn journals(tab: BrowserTab) -> Text {
  tab.click("Keep both journals")
  (tab.downloads().last() else panic("nothing was downloaded")).text()
}

test "a friend who opens your link rides your week, and the same moves give the same journals" {
  set_time_limit(120s)
  yours = resume(plod(28))
  your_journals = journals(yours)
  friend = friend_of(yours)
  yours.close()
  expect invitation(friend) == [sent_30] and friend.stored(:local, "ride") is none

  saddle_up(friend)
  expect friend.is_visible("A calf in the wire")
  for day, weather in [
    "Clear", "Rain", "Frost", "White heat", "Dust", "Thunderstorm", "Hard wind",
  ] {
    expect friend.name_of(css(".banner li:nth-child({day + 1})"))
      .starts_with("Day {day + 1}: {weather}")
  }

  plod_through(friend)
  expect friend.is_visible("You set out alone, and 24 of you came in.")
  expect journals(friend) == your_journals

  friend.click("Ride another week")
  friend.click("Erase this week")
  expect saved_seed(friend) != 30
}

test "a link from a later ride begins ride 1, with nothing of the rides before" {
  set_time_limit(120s)
  yours = resume_all(Shelf { ..three_rides(), open: 2 })
  expect yours.count(css(".rides")) == 1
  friend = friend_of(yours)
  yours.close()
  saddle_up(friend)
  expect saved(friend) == Shelf { first: Logbook { seed: 30 } }
  expect friend.is_visible("A calf in the wire") and friend.count(css(".before")) == 0

  plod_through(friend)
  expect friend.is_visible("Week 30 · Seven days") and friend.count(css(".rides")) == 0
}

test "a link names its week, whatever its leading zeros and the rest of the address" {
  (address, number, scene) = each(
    ("/?week=0", 0, "A balloon on the wire"),
    ("/?week=999999", 999_999, "A motorcar, boiling"),
    ("/?from=mail&week=000030", 30, "A calf in the wire"),
    ("/index.html?myweek=4&x=%zz&week=30&week=5#week=6", 30, "A calf in the wire"),
  )
  tab = first_visit(address)
  expect invitation(tab) == ["Someone has sent you week {number}."]
  saddle_up(tab)
  expect tab.is_visible(scene) and saved_seed(tab) == number
}

test "a link that names no week says so, and the week comes by chance" {
  set_time_limit(120s)
  value = each("=dust", "=-1", "=3.0", "=1000000", "=", "", "=+30", "=0000030", "=%ff", "=30%")
  tab = first_visit("/?week{value}")
  expect invitation(tab) == [no_week]
  saddle_up(tab)
  first = saved_seed(tab)

  tab.store(:local, "ride", none)
  expect tab.is_visible("Saddle up") and invitation(tab).is_empty()
  tab.visit("/?week{value}")
  saddle_up(tab)
  expect saved_seed(tab) != first
}

test "with no week in the address, the title screen has neither line" {
  tab = first_visit(each("/", "/?from=mail", "/?weeks=30", "/#week=30"))
  expect tab.is_visible("Saddle up") and invitation(tab).is_empty()
}

test "a link that names no week opens a saved ride, and isn't mentioned later" {
  tab = resume(plod(1))
  plain = tab.screen()
  tab.visit("/?week=dust")
  expect tab.screen() == plain and tab.is_visible("A postman on foot")
  tab.click("Start over")
  tab.click("Give it up")
  expect tab.is_visible("Saddle up") and invitation(tab).is_empty()
}

test "a reload keeps your place in a sent week, and giving it up leads to the ordinary title" {
  tab = first_visit("/?week=30")
  saddle_up(tab)
  tab.click("Cut the Company's wire")
  if each(false, true) {
    tab.reload()
    expect tab.is_visible("A postman on foot")
  }

  tab.click("Start over")
  tab.click("Give it up")
  expect tab.is_visible("Saddle up") and invitation(tab).is_empty() and tab.address() == "/"
  wait(1s)
  saddle_up(tab)
  expect saved_seed(tab) != 30
}

test "a phone shows either line, and a tap or a key sets out" {
  tab = first_visit(each("/?week=999999", "/?week=dust"), is_phone: true)
  expect is_on_screen(tab, css(".invitation")) and not tab.overflows_horizontally(css("html"))
  if each(false, true) { tab.tap("Saddle up") } else { tab.press("enter") }
  expect tab.is_visible("Riding the wire…")
}

// Opens a link in a browser that has these rides saved.
fn open_over(shelf: Shelf, address: Str = "/?week=0", is_phone: Bool = false) -> BrowserTab {
  tab = resume_all(shelf, is_phone: is_phone)
  tab.set_frame_rate(1)
  tab.visit(address)
  tab
}

test "over a saved week, even the same one, a link asks first, and only a yes erases it" {
  set_time_limit(120s)
  loss_of_one = "Your ride of week 30 will be lost, with its journals and its map."
  (shelf, seed, loss) = each(
    (one_ride(until: 5), u32(0), loss_of_one),
    (one_ride(), u32(30), loss_of_one),
    (three_rides(), u32(0), "Your 3 rides of week 30 will be lost, with their journals and maps."),
  )
  tab = open_over(shelf, address: "/?week={seed}")
  title = tab.screen()
  expect invitation(tab) == ["Someone has sent you week {seed}."]

  tab.click("Saddle up")
  expect tab.is_visible("Ride week {seed}?") and tab.is_visible(loss)
  tab.click("Keep my week")
  wait(1s)
  tab.click("Saddle up")
  tab.press("escape")
  expect tab.screen() == title and saved(tab) == shelf

  wait(1s)
  tab.click("Saddle up")
  tab.click("Erase my week")
  expect tab.is_visible("Riding the wire…") and saved(tab) == Shelf { first: Logbook { seed } }
  tab.reload()
  expect tab.texts(css(".eyebrow")) == ["Day 1 · morning · Clear"]
}

test "you can go back from a link to just where you were, and a reload stays there" {
  shelf = each(one_ride(until: 1), one_ride(until: 3), Shelf { ..three_rides(), open: 2 })
  tab = open_over(shelf, address: "/")
  place = tab.screen()
  tab.visit("/?week=0")
  tab.press("tab")
  expect tab.is_focused("Back to your week")
  tab.press("enter")
  expect tab.screen() == place and saved(tab) == shelf
  tab.reload()
  expect tab.screen() == place
}

test "a first visit has no week to go back to" {
  expect first_visit("/?week=0").texts(css("button")) == ["Saddle up"]
}

test "no key makes a move behind a link's title screen, or answers the question that it brought up" {
  tab = open_over(one_ride(until: 1))
  tab.press("1")
  tab.key_down("enter")
  tab.key_repeat("enter")
  tab.key_up("enter")
  expect saved(tab) == one_ride(until: 1) and invitation(tab).size == 1
}

test "a link waits in its own tab while another rides on, and its question is dropped" {
  linked = open_over(one_ride(until: 0))
  other = open_tab("/")
  other.set_frame_rate(1)
  linked.click("Saddle up")
  expect linked.is_visible("Ride week 0?")
  other.click("Cut the Company's wire")
  expect linked.count(css("dialog")) == 0 and saved(linked) == one_ride(until: 1)
  expect invitation(linked) == ["Someone has sent you week 0."]

  wait(1s)
  linked.click("Saddle up")
  linked.click("Erase my week")
  expect other.is_visible("A balloon on the wire")
}

test "a link saves nothing over a ride that its tab hasn't seen, and can still be used" {
  seen = each(Shelf {}, one_ride(until: 1))
  tab = open_over(seen)
  save(tab, plod(24), is_heard: false)
  tab.click("Saddle up")
  if seen.count() > 0 { tab.click("Erase my week") }
  expect saved(tab) == one_ride(until: 24) and tab.is_visible("Back to your week")

  wait(1s)
  tab.click("Saddle up")
  tab.click("Erase my week")
  expect saved_seed(tab) == 0
}

test "a link's question and its way back fit a phone, and answer to a finger" {
  tab = open_over(three_rides(), address: "/?week=999999", is_phone: true)
  tab.tap("Saddle up")
  expect is_on_screen(tab, css("dialog"))
  tab.tap("Keep my week")
  wait(1s)
  expect not tab.overflows_horizontally(css("html"))
  tab.tap("Back to your week")
  wait(1s)
  expect tab.is_visible("Week 30 · Seven days") and is_on_screen(tab, css(".banner"))
}
