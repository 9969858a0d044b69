fn shot(aparts: [Int], halt: Int? = 0) -> Shot {
  Shot {
    cast: aparts.map(apart => Actor { rider: Rider {}, apart }),
    you: 0,
    halt,
    hour: :morning,
    weather: :clear,
  }
}

fn run(edit stage: Stage, shot: Shot, seconds: F64) {
  for _ in 0..(seconds * 50.0).to_int_clamped() { stage.advance(shot, 600.0, 0.02) }
}

test "only you are on the near side of the fence, and the most different rider is farthest off" {
  cast = shot([0, 0, 30, 7])
  depths = [0, 1, 2, 3].map(who => cast.spot(who, 600.0).y)
  expect depths[0] > fence_line > depths[1] > depths[3] > depths[2] > horizon
}

test "a new rider sets out from your side and crosses the fence" {
  var stage = Stage(shot([0]), 600.0)
  run(edit stage, shot([0, 5]), 0.02)
  expect stage.spots[1].y > fence_line
  run(edit stage, shot([0, 5]), 2.0)
  expect stage.spots[1].y < fence_line
}

test "a leg is over about when the page says so, wherever it begins" (ambled: u8) {
  var stage = Stage(shot([0], halt: none), 600.0)
  run(edit stage, shot([0], halt: none), F64(ambled) / 50.0)
  run(edit stage, shot([0], halt: 1), 1.0)
  expect not stage.has_stopped()
  run(edit stage, shot([0], halt: 1), F64(leg_time.ms()) / 1000.0 - 0.5)
  expect stage.has_stopped()
}

test "a sight is left behind, and the next stands at the next halt" {
  var stage = Stage(Shot { ..shot([0]), sight: :wagon }, 600.0)
  run(edit stage, Shot { ..shot([0], halt: 1), sight: :shack }, 4.0)
  expect stage.prop == Prop { sight: :shack, at: stage.goal, opacity: 1.0 }
  expect stage.scroll.is_near(stage.goal, 0.1)
}
