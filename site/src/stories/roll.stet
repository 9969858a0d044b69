// What's said of each other rider in the table at the end of the week.
import fields

import ../rules/calendar
import ../rules/hindsight
import ../rules/ride { Ride }
import ../rules/rider { difference }
import ../rules/trail { option_of }

pub data Line { who: Int, name: Text, day: Int, apart: Int, nights: Int }

pub Line is fields.Fields

pub fn lines(ride: Ride) -> List<Line> {
  List.filled_by(ride.lives.size, who => who).filter_map(who => line_for(ride, who))
}

fn line_for(ride: Ride, who: Int) -> Line? {
  claim (result is none) == (who == ride.you)
  claim if result is some(line) {
    hindsight.parting(ride.lives[ride.you], ride.lives[who]) is some(fork)
      and line.who == who
      and line.name.starts_with("The one who {option_of(fork.theirs).deed}")
      and line.day == fork.beat / 4 + 1
      and line.apart == difference(ride.lives[ride.you].now(), ride.lives[who].now())
  }

  parting = try hindsight.parting(ride.yours(), ride.lives[who])
  var name = "The one who {option_of(parting.theirs).deed}"

  // After a swap, all who came from your old life share one parting, so their own choices tell them
  // apart. That takes the day too, since you can meet the same scene in two lives.
  birth = hindsight.birth(ride, who) else 0
  if birth > parting.beat and ride.lives[who].history[birth].event is :chose(choice) {
    name.add(", and on day {calendar.day_of(birth) + 1} {option_of(choice).deed}")
  }

  Line {
    who,
    name,
    day: parting.day(),
    apart: ride.apart(who),
    nights: hindsight.nights_at_wire(ride, who),
  }
}
