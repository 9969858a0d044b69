import test_tabs { BrowserTab, TestColor, css, wait }

import ../helpers { plod, resume }

with test_tabs

// The map is 1080 by 400 here. Each of the 28 beats is 1000 / 28 wide, and the road is at 330.
fn x_of(beat: Int) -> F64 { 40.0 + F64(beat) * 1000.0 / 28.0 }

fn is_ringed(tab: BrowserTab, beat: Int) -> Bool {
  tab.color_at(css("#map"), x_of(beat), 330.0) == TestColor { r: 0xef, g: 0xe2, b: 0xc6, a: 255 }
}

const amber = TestColor { r: 0xc4, g: 0x66, b: 0x0e, a: 255 }
const blue = TestColor { r: 0x1f, g: 0x5f, b: 0x7d, a: 255 }

test "the ring on the map is at the choice that the journals mark, and follows a pick" {
  tab = resume(plod(28))
  wait(500ms)
  expect tab.count(css(".near-side .shared")) == 1
  expect not tab.has_text(css("figcaption"), "the life you ended in")
  expect is_ringed(tab, 1) and not is_ringed(tab, 25)

  // Here the last trail to leave the road is crossing the fence.
  tab.point_at(css("#map"), x_of(25) + 9.0, 316.0)
  tab.pointer_down()
  tab.pointer_up()
  wait(500ms)
  expect tab.count(css(".near-side .shared")) == 25
  expect is_ringed(tab, 25) and not is_ringed(tab, 1)
}

test "after a swap on the last night, your trail comes in through the gate and theirs goes out" {
  tab = resume(plod(27) + [:meet(:swap)])
  wait(500ms)
  expect tab.color_at(css("#map"), x_of(20), 330.0) == blue
  expect tab.color_at(css("#map"), x_of(28), 330.0) == amber
  expect tab.has_text(css("figcaption"), "the life you ended in")
  expect tab.texts(css(".fate.far-side h3")) == ["the one who took the postman's letter"]
}

test "there's a fire below the road on each night" {
  tab = resume(plod(28))
  wait(500ms)
  for night in 3..28 by 4 {
    expect tab.color_at(css("#map"), x_of(night), 342.0).r == 0xf4
  }
}
