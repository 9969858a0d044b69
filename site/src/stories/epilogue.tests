import ../rules/logbook { Logbook }

test "an epilogue tells how a rider came in, what they did next, and what they left behind" {
  ride = Logbook { seed: 30, moves: [:choose(1)] }.replay()
  expect epilogue(ride.lives[0])
    == "Came in tired, with 1 scar. Slept for two days, and signed on for the next stretch of fence."
  expect epilogue(ride.lives[1])
    == "Came in whistling, without a mark. Tried a brass key in every lock for the rest of a long life. The cattle still use the gap."
}

test "companions follow a rider in" {
  rider = Rider { strength: 1, scars: [:limp, :burn], companions: [:dog, :goat] }
  expect homecoming(rider)
    == "Came in lying across the saddle, with 2 scars, followed by the yellow dog and the nanny goat."
}
