// All that has to be saved of a ride: its seed and the reader's moves. The rest is played out
// again.
import json { Json }

import ./life { Deal }
import ./ride { Ride }

pub type Move = choose(Int) | make_camp | meet(Deal)

pub data Logbook { seed: u32, moves: List<Move> = [] }

Logbook is Json

// Whether saving `next` in place of `saved` keeps the week, and every move that was made in it.
pub spec fn loses_nothing(saved: Logbook?, next: Logbook?) -> Bool {
  earlier = saved else return true
  next is some(later) and later.seed == earlier.seed and later.moves.starts_with(earlier.moves)
}

// Returns false, and changes nothing, if the move can't be made now.
pub fn play(edit ride: Ride, move: Move) -> Bool {
  match move {
    :choose(option) => ride.choose(option)
    :make_camp => ride.make_camp()
    :meet(deal) => ride.meet(deal)
  }
}

// A saved move that can't be made is passed over, so a damaged logbook still gives a lawful ride.
pub fn Logbook.replay(self) -> Ride {
  var ride = Ride(@seed)
  for move in @moves { _ = play(edit ride, move) }

  ride
}
