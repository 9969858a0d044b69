import test_tabs { BrowserTab, css, role, wait }

import ../helpers { is_on_screen, resume, resume_all }
import ../rules/plod { plod, plodded, three_rides }

with test_tabs

const link_to_30 = "https://page.test/?week=30"

type NoClipboard {}

NoClipboard is Copier {
  fn write(self, _text: Str) -> Copier.write { :refused }
}

// The notice, and the link under it.
fn sent(tab: BrowserTab) -> List<Text> { tab.texts(css(".sent p")).filter(it => not it.is_empty()) }

test "the ending is headed with the week's number, and copies the link that it shows" {
  (seed, number) = each((u32(30), "30"), (u32(0), "0"), (u32(999_999), "999999"))
  tab = resume(plod(28, seed: seed), seed: seed)
  expect tab.texts(css(".ending header .eyebrow")) == ["Week {number} · Seven days"]
  expect sent(tab).is_empty() and tab.copied() is none

  tab.click("Send this week")
  expect sent(tab) == ["Link copied", "https://page.test/?week={number}"]
  expect tab.copied() == "https://page.test/?week={number}"
}

test "the link is the same from every ride, whatever was chosen or swapped in it" {
  var shelf = three_rides()
  shelf.first = plodded(swaps: [2, 7])
  tab = resume_all(shelf)
  for ride in ["Ride 1", "Ride 2", "Ride 3"] {
    tab.click(ride)
    wait(1s)
    tab.set_clipboard("")
    expect sent(tab).is_empty()
    tab.click("Send this week")
    expect sent(tab) == ["Link copied", link_to_30] and tab.copied() == link_to_30
  }
}

test "the link has the page's path, and nothing else that was in the address" {
  tab = resume(plod(28))
  tab.visit("/index.html?from=mail#map")
  tab.click("Send this week")
  expect tab.copied() == "https://page.test/index.html?week=30"
}

test "the keyboard sends a week, and reaches the link" with Copier = NoClipboard {} {
  tab = resume(plod(28))
  tab.focus("Keep both journals")
  tab.press("tab")
  expect tab.is_focused("Send this week")
  tab.press("enter")
  expect sent(tab) == ["Copy this link", link_to_30]
  tab.press("tab")
  expect tab.is_focused(css("#address"))
}

test "a phone that won't copy shows the whole link, however long" with Copier = NoClipboard {} {
  path = each("/", "/{"fence".repeat(30)}/")
  tab = resume(plod(28, seed: 999_999), seed: 999_999, is_phone: true)
  tab.visit(path)
  tab.set_frame_rate(2)
  tab.tap("Send this week")
  wait(1s)
  expect sent(tab) == ["Copy this link", "https://page.test{path}?week=999999"]
  expect tab.copied() is none

  (notice, address) = (css(".sent [role=status]"), css("#address"))
  expect is_on_screen(tab, notice) and is_on_screen(tab, address)
  expect tab.bounding_box(notice).y < tab.bounding_box(address).y
  expect not tab.overflows_horizontally(address) and not tab.overflows_horizontally(css("html"))
}
