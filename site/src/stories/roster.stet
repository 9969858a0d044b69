// What's said of each other rider in the table at the end of the week.
import fields

import ../rules/hindsight
import ../rules/ride { Ride }
import ../rules/rider { difference }
import ../rules/trail { option_of }

pub data Line { who: Int, name: Text, day: Int, apart: Int, nights: Int }

pub Line is fields.Fields

pub fn lines(ride: Ride) -> List<Line> {
  List.filled_by(ride.lives.size, who => who).filter_map(who => line_for(ride, who))
}

fn line_for(ride: Ride, who: Int) -> Line? {
  claim (result is none) == (who == ride.you)
  claim if result is some(line) {
    hindsight.parting(ride.lives[ride.you], ride.lives[who]) is some(fork)
      and line.who == who
      and line.name.starts_with("The one who {option_of(fork.theirs).deed}")
      and hindsight.known_for(ride, ride.you, who) is some(deeds)
      and line.name == "The one who {deeds}"
      and line.day == fork.beat / 4 + 1
      and line.apart == difference(ride.lives[ride.you].now(), ride.lives[who].now())
  }

  parting = try hindsight.parting(ride.yours(), ride.lives[who])
  Line {
    who,
    name: "The one who {try hindsight.known_for(ride, ride.you, who)}",
    day: parting.day(),
    apart: ride.apart(who),
    nights: hindsight.nights_at_wire(ride, who),
  }
}
