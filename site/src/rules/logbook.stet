// All that has to be saved of a ride: its seed and the reader's moves. The rest is played out
// again.
import json { Json }

import ./hindsight
import ./life { Deal }
import ./ride { Ride }
import ./turning { Turning }

pub type Move = choose(Int) | make_camp | meet(Deal) | turn(Turning)

pub data Logbook { seed: u32, moves: List<Move> = [] }

Logbook is Json

// Whether `later` has the same week as `earlier`, and every move that was made in it.
pub spec fn carries_on(earlier: Logbook, later: Logbook) -> Bool {
  later.seed == earlier.seed and later.moves.starts_with(earlier.moves)
}

// Returns false, and changes nothing, if the move can't be made now.
pub fn play(edit ride: Ride, move: Move) -> Bool {
  match move {
    :choose(option) => ride.choose(option)
    :make_camp => ride.make_camp()
    :meet(deal) => ride.meet(deal)
    :turn(turning) => ride.turn(turning)
  }
}

// A saved move that can't be made is passed over, so a damaged logbook still gives a lawful ride.
pub fn Logbook.replay(self) -> Ride {
  var ride = Ride(@seed)
  for move in @moves { _ = play(edit ride, move) }

  ride
}

// Where this ride left the one that it came from. Any turnings before that were that ride's own.
pub fn Logbook.turning(self) -> Turning? {
  if @moves.last_where(move => move is :turn(_)) is some(:turn(turning)) { turning } else { none }
}

// A new ride that has this one's moves up to `beat`, and takes `option` there instead. This one is
// ride number `from`. There's none unless the reader declined that option there, and it was open.
pub fn Logbook.gone_back(self, from: Int, beat: Int, option: Int) -> Logbook? {
  turn = Move.turn(Turning { from, beat, option, choices: hindsight.choices(@replay()) })
  var ride = Ride(@seed), kept = 0
  while ride.beat < beat and kept < @moves.size {
    _ = play(edit ride, @moves[kept])
    kept += 1
  }

  if play(edit ride, turn) { Logbook { seed: @seed, moves: @moves[..kept] + [turn] } } else { none }
}
