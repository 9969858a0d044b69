fn chose(from: Int, option: Int, water: u8 = 0) -> Step {
  event = Event.chose(Choice { scene: 0, option })
  Step { from, entry: Entry { weather: :clear, event, after: Rider { water: min(water, 6) } } }
}

test "a life begins with the outset, and is as its last entry left it" {
  expect Life {}.now() == outset
  lives = grown(grown([Life {}], [chose(0, 0, water: 2)]), [chose(0, 1, water: 3)])
  expect (lives[0].before(1).water, lives[0].now().water) == (2, 3)
}

test "two lives share everything before the choice at which they parted" {
  two = grown([Life {}], [chose(0, 0), chose(0, 1)])
  three = grown(two, [chose(0, 0), chose(1, 0), chose(0, 2)])
  expect shared_beats(three[0], three[1]) == 0
  expect shared_beats(three[0], three[2]) == 1
  expect shared_beats(three[1], three[2]) == 0
}
