fn title(ride: Ride) -> Text {
  book.scenes[ride.scene() else panic("there's no scene")].title
}

// The first ride that opens with this scene.
fn opening(wanted: Str) -> Ride {
  for seed in 0..u32(1000) {
    if title(Ride(seed)) == wanted { return Ride(seed) }
  }

  panic("no ride opens with that")
}

test "each option that's declined goes on as a rider of its own" {
  var ride = opening("A calf in the wire")
  expect ride.choose(1)
  expect ride.lives.size == 3 and ride.you == 0
  expect ride.yours().now().scars == [:cut_palm]
  expect ride.lives[1].now().things.has(:key) and ride.lives[1].now().scars.is_empty()
  expect ride.lives[2].now().things.has(:dollar) and ride.lives[2].now().news == [:sold]
}

test "an option that's closed to you can't be taken, and makes no rider" {
  var ride = opening("Somebody's ewes")
  expect not ride.choose(0) and not ride.choose(3) and not ride.choose(-1)
  expect ride.choose(2) and ride.lives.size == 2
}

test "camp is made after two choices, and the weather takes its toll of everyone" {
  var ride = opening("A calf in the wire")
  expect ride.choose(2) and not ride.make_camp()
  open = [0, 1, 2].first_where(option => ride.offers(option)) else panic("two are always open")
  expect ride.choose(open) and not ride.choose(open)

  before = ride.lives.map(life => life.now().water)
  expect ride.make_camp() and not ride.make_camp()
  expect ride.lives.map(life => life.now().water) == before.map(water => water - 1)
}
