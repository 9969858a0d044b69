// All that has to be saved of a ride: its seed and the reader's moves. The rest is played out
// again.
import json { Json }

import ./hindsight
import ./life { Deal }
import ./ride { Ride, can_turn, grows_from }
import ./turning { Turning }

pub type Move = choose(Int) | make_camp | meet(Deal) | turn(Turning)

pub data Logbook { seed: u32, moves: List<Move> = [] }

Logbook is Json

// Whether `later` has the same week as `earlier`, and every move that was made in it.
pub spec fn carries_on(earlier: Logbook, later: Logbook) -> Bool {
  later.seed == earlier.seed and later.moves.starts_with(earlier.moves)
}

// Returns false, and changes nothing, if the move can't be made now.
pub fn play(edit ride: Ride, move: Move) -> Bool {
  claim result == match move {
    :choose(option) => old ride.offers(option)
    :make_camp => old ride.hour() == :dusk
    :meet(deal) => old ride.permits(deal)
    :turn(turning) => can_turn(old ride, turning)
  }

  claim if result { ride.beat == old ride.beat + 1 } else { identical(ride, old ride) }
  claim grows_from(old ride, ride) and ride.seed == old ride.seed
  claim if old ride.hour() is none { not result }

  match move {
    :choose(option) => ride.choose(option)
    :make_camp => ride.make_camp()
    :meet(deal) => ride.meet(deal)
    :turn(turning) => ride.turn(turning)
  }
}

// A saved move that can't be made is passed over, so a damaged logbook still gives a lawful ride.
pub fn Logbook.replay(self) -> Ride {
  claim result.seed == @seed

  var ride = Ride(@seed)
  for move in @moves { _ = play(edit ride, move) }

  ride
}

// Where this ride left the one that it came from. Any turnings before that were that ride's own.
pub fn Logbook.turning(self) -> Turning? {
  if @moves.last_where(move => move is :turn(_)) is some(:turn(turning)) { turning } else { none }
}

// The logbook as it was when `beat` began.
pub fn Logbook.up_to(self, beat: Int) -> Logbook {
  claim carries_on(result, self)

  var ride = Ride(@seed), kept = 0
  while ride.beat < beat and kept < @moves.size {
    _ = play(edit ride, @moves[kept])
    kept += 1
  }

  Logbook { seed: @seed, moves: @moves[..kept] }
}

// A new ride that has this one's moves up to `beat`, and takes `option` there instead. This one is
// ride number `from`. There's none unless the reader declined that option there, and it was open.
pub fn Logbook.gone_back(self, from: Int, beat: Int, option: Int) -> Logbook? {
  claim if result is some(back) {
    @up_to(beat).replay().beat == beat
      and back.seed == @seed
      and back.moves
        == @up_to(beat).moves
          + [:turn(Turning { from, beat, option, choices: hindsight.choices(@replay()) })]
  }

  turn = Move.turn(Turning { from, beat, option, choices: hindsight.choices(@replay()) })
  past = @up_to(beat)
  var ride = past.replay()
  if play(edit ride, turn) { Logbook { ..past, moves: past.moves + [turn] } } else { none }
}

// However a later ride goes on, it and the ride that it came from both grow from one moment, which
// is that ride's own just before the turning.
pub proof fn going_back_keeps_the_past(
  log: Logbook,
  from: Int,
  beat: Int,
  option: Int,
  later: Logbook,
) {
  require log.gone_back(from, beat, option) is some(back) and carries_on(back, later)

  claim if log.up_to(beat).replay() returns fork and later.replay() returns ride {
    fork.beat == beat and grows_from(fork, log.replay()) and grows_from(fork, ride)
  }

  // The earlier logbook begins with the moves that led to that moment.
  keeps_what_was(log.up_to(beat), log)

  // The later one begins with them too, since it carries on from the turning.
  keeps_what_was(log.up_to(beat), later)
}

// No move changes what came before it, and none changes anything once the week is over.
pub proof fn keeps_what_was(earlier: Logbook, later: Logbook) {
  require carries_on(earlier, later)
  claim if earlier.replay() returns before and later.replay() returns after {
    grows_from(before, after) and (if before.hour() is none { identical(after, before) })
  }

  maps_go_by_entries()
  spec count = earlier.moves.size
  if earlier.replay() returns _ and later.replay() returns _ {
    prove every n in 0..count + 1 {
      identical(
        Logbook.replay.given(later).after(n).ride,
        Logbook.replay.given(earlier).after(n).ride,
      )
    }

    grows_by_passes(later, count, later.moves.size)
  }
}

// The same, for a replay's ride after `from` moves and after `to`.
proof fn grows_by_passes(log: Logbook, from: Int, to: Int) {
  require 0 <= from <= to <= log.moves.size and Logbook.replay.given(log).reaches(to)

  spec before = Logbook.replay.given(log).after(from).ride
  spec after = Logbook.replay.given(log).after(to).ride
  claim grows_from(before, after)
  claim if before.hour() is none { identical(after, before) }

  if from == to { return }
  grows_by_passes(log, from, to - 1)
  grows_in_turn(before, Logbook.replay.given(log).after(to - 1).ride, after)
}

proof fn grows_in_turn(first: Ride, second: Ride, third: Ride) {
  require grows_from(first, second) and grows_from(second, third)
  claim grows_from(first, third)
}
