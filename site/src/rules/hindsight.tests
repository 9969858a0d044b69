import ./logbook { Logbook, play }
import ./plod { plodded }
import ./wander { wander }

test "each of two riders is named for their own side of the choice" {
  ride = Logbook { seed: 30, moves: [:choose(1)] }.replay()
  expect name(ride, 0, 1) == "the one who cut the wire for the calf"
  expect name(ride, 1, 0) == "the one who wrestled the calf free"
  expect name(ride, 0, 0) == "you"
}

fn has_distinct_names(ride: Ride, teller: Int) -> Bool {
  names = List.filled_by(ride.lives.size, who => name(ride, teller, who))
  Set.of(names).size == names.size
}

test "no two riders have the same name from any one rider's side" (seed: u32, picks: [u8; 28]) {
  ride = wander(seed, picks).replay()
  for teller in 0..ride.lives.size { expect has_distinct_names(ride, teller) }
}

test "nor have they if you go through every gate, and so meet one scene in two lives" {
  seed: u32 = each(48, 288, 511)
  ride = plodded(seed: seed, swaps: [2, 5, 7]).replay()
  for teller in 0..ride.lives.size { expect has_distinct_names(ride, teller) }
}

test "hindsight agrees with notes that were taken at the time" (seed: u32, picks: [u8; 28]) {
  var ride = Ride(seed), held = List<Int>(), came = List<Int>(), gaps = List<Int>()
  var births: List<Int?> = [none]
  for beat, move in wander(seed, picks).moves {
    held.push(ride.you)
    gaps.push(ride.apart(0))
    if ride.hour() == :night { came.push(ride.visitor() else panic("nobody came")) }
    expect play(edit ride, move)
    while births.size < ride.lives.size { births.push(beat) }
  }

  expect List.filled_by(28, beat => held_at(ride, beat)) == held
  expect List.filled_by(28, beat => apart_at(ride, 0, beat)) == gaps
  expect List.filled_by(ride.lives.size, who => birth(ride, who)) == births
  expect visitors(ride) == came
}
