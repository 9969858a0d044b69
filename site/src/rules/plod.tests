// Rides that come out the same every time, for other tests to start from. To plod is to take the
// first open option each time, and just talk at camp.
import ../stories/book
import ./hindsight
import ./life { Deal }
import ./logbook { Logbook, Move, play }
import ./shelf { Shelf }

// Week 30 is clear, rain, frost, heat, dust, storm and wind. It opens with the calf and the
// postman.
pub const usual_seed: u32 = 30

// The moves up to a beat. You swap on the nights in `swaps`, which count from 1.
pub fn plod(beat: Int, seed: u32 = usual_seed, swaps: [Int] = []) -> List<Move> {
  plodded(beat: beat, seed: seed, swaps: swaps).moves
}

// The same, as a logbook.
pub fn plodded(beat: Int = 28, seed: u32 = usual_seed, swaps: [Int] = []) -> Logbook {
  plod_on(Logbook { seed }, beat: beat, swaps: swaps)
}

// The same, from wherever a ride has got to.
pub fn plod_on(log: Logbook, beat: Int = 28, swaps: [Int] = []) -> Logbook {
  var ride = log.replay(), moves = log.moves
  for now in copy ride.beat..beat {
    deal: Deal = if swaps.has(now / 4 + 1) { :swap } else { :talk }
    for move in [Move.choose(0), :choose(1), :choose(2), :make_camp, :meet(deal)] {
      if not play(edit ride, move) { continue }
      moves.push(move)
      break
    }

    expect ride.beat == now + 1
  }

  Logbook { ..log, moves }
}

// Goes back to a beat of ride number `from`, and takes the option that has this label.
pub fn turned(log: Logbook, beat: Int, label: Str, from: Int = 1) -> Logbook {
  choice = hindsight.choices(log.replay())[beat] else panic("there's no scene at that beat")
  option = book.scenes[choice.scene].options.find_where(it => it.label == label)
    else panic("the scene has no such option")
  log.gone_back(from, beat, option) else panic("that option wasn't declined")
}

pub fn one_ride(until: Int = 28) -> Shelf { Shelf { first: plodded(beat: until) } }

// Plods a week, goes back to a beat, and plods on as far as `until`. Ride 2 is open.
pub fn two_rides(
  beat: Int,
  label: Str,
  until: Int = 28,
  seed: u32 = usual_seed,
  swaps: [Int] = [],
) -> Shelf {
  first = plodded(seed: seed)
  second = plod_on(turned(first, beat, label), beat: until, swaps: swaps)
  Shelf { first, later: [second], open: 2 }
}

// Week 30, then back to the yellow dog, and from that ride back to the peddler. Ride 3 is open.
pub fn three_rides() -> Shelf {
  two = two_rides(13, "Follow her tracks backward")
  third = turned(two.later[0], 21, "Cut cards with him: water against the fiddle", from: 2)
  Shelf { ..two, later: two.later + [plod_on(third)], open: 3 }
}
