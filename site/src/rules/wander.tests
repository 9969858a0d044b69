// Whole rides, for other tests to look at.
import ./life { Deal }
import ./logbook { Logbook, Move, play }
import ./ride { Ride }

// Every move that can be made now.
pub fn open_moves(ride: Ride) -> List<Move> {
  var deals: List<Deal> = [:talk, :swap]
  if ride.visitor() is some(visitor) {
    for gave in ride.yours().now().things {
      for got in ride.lives[visitor].now().things.first_items(1) { deals.push(:trade(gave, got)) }
    }
  }

  options: List<Int> = [0, 1, 2, 3]
  moves = options.filter(option => ride.offers(option)).map(option => Move.choose(option))
    + deals.filter(deal => ride.permits(deal)).map(deal => Move.meet(deal))

  if ride.hour() == :dusk { [:make_camp] } else { moves }
}

// A whole week, in which each number picks one of the open moves.
pub fn wander(seed: u32, picks: [u8; 28]) -> Logbook { wander_on(Logbook { seed }, picks) }

// The same, from wherever a ride has got to.
pub fn wander_on(take log: Logbook, picks: [u8; 28]) -> Logbook {
  var ride = log.replay()
  for pick in picks[copy ride.beat..] {
    moves = open_moves(ride)
    log.moves.push(moves[pick % moves.size])
    expect play(edit ride, moves[pick % moves.size])
  }

  log
}
