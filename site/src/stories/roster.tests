import ../rules/logbook { play }
import ../rules/wander { wander }

fn has_distinct_names(ride: Ride) -> Bool {
  Set.of(lines(ride).map(line => line.name)).size == ride.lives.size - 1
}

test "every other rider is in the table, under a name of their own" (seed: u32, picks: [u8; 28]) {
  expect has_distinct_names(wander(seed, picks).replay())
}

test "the table calls each rider what the rest of the page does" (seed: u32, picks: [u8; 28]) {
  ride = wander(seed, picks).replay()
  for line in lines(ride) {
    expect line.name.replace("The one", "the one") == hindsight.name(ride, ride.you, line.who)
  }
}

test "riders have their own names even if you declined the same option in two lives" {
  // You go through every gate, and so meet the wedding or the robber twice.
  var picks = [u8(0); 28]
  for night in [7, 19, 27] { picks[night] = 1 }

  ride = wander(each(48, 288, 511), picks).replay()
  expect has_distinct_names(ride)
}

test "each rider's nights at the wire agree with a tally that was kept at the time" (
  seed: u32,
  picks: [u8; 28],
) {
  var ride = Ride(seed), tally = List<Int>()
  for move in wander(seed, picks).moves {
    if move is :meet(_) {
      tally.extend([ride.you, ride.visitor() else panic("nobody came")])
    }

    expect play(edit ride, move)
  }

  for line in lines(ride) { expect line.nights == tally.count(who => who == line.who) }
}
