// Questions about a ride's past, which the journals and the map ask.
import ./calendar
import ./effect { Effect, changes }
import ./life { Choice, Life, have_parted, part_at, shared_beats }
import ./ride { Ride }
import ./rider { difference }
import ./trail { option_of }

// The one choice at which two lives parted, with what each of them did there.
pub data Parting { beat: Int, ours: Choice, theirs: Choice }

// The day as a reader counts it, from 1.
pub fn Parting.day(self) -> Int { calendar.day_of(@beat) + 1 }

pub fn parting(ours: Life, theirs: Life) -> Parting? {
  claim if have_parted(ours, theirs) {
    result is some(found)
      and part_at(ours, theirs, found.beat)
      and ours.history[found.beat].event == :chose(found.ours)
      and theirs.history[found.beat].event == :chose(found.theirs)
  }

  claim if ours == theirs { result is none }

  beat = shared_beats(ours, theirs)
  :chose(our_choice) = (try ours.history.get(beat)).event else return none
  :chose(their_choice) = (try theirs.history.get(beat)).event else return none
  Parting { beat, ours: our_choice, theirs: their_choice }
}

// What rider `who` is called by `teller`, as in "the one who took the letter".
pub fn name(ride: Ride, teller: Int, who: Int) -> Text {
  claim if known_for(ride, teller, who) is some(deeds) { result == "the one who {deeds}" }

  deeds = known_for(ride, teller, who) else return "you"
  "the one who {deeds}"
}

// The words of a name that follow "the one who". They begin with the rider's side of the parting.
// All who were made from that life later share it, so each adds the choice that made them. That
// takes the day too, since the reader can meet the same scene in two lives.
pub fn known_for(ride: Ride, teller: Int, who: Int) -> Text? {
  claim (result is none) == (who == teller)
  claim if parting(ride.lives[teller], ride.lives[who]) is some(fork) {
    if birth(ride, who) is some(born) and born > fork.beat {
      ride.lives[who].history[born].event is :chose(own)
        and result
          == "{option_of(fork.theirs).deed}, and on day {born / 4 + 1} {option_of(own).deed}"
    } else {
      result == option_of(fork.theirs).deed
    }
  }

  fork = try parting(ride.lives[teller], ride.lives[who])
  var deeds = option_of(fork.theirs).deed
  born = birth(ride, who) else 0
  if born > fork.beat and ride.lives[who].history[born].event is :chose(choice) {
    deeds.add(", and on day {calendar.day_of(born) + 1} {option_of(choice).deed}")
  }

  deeds
}

// The beat of the declined choice that made a rider. The first rider was there from the start.
pub fn birth(ride: Ride, who: Int) -> Int? {
  ride.lives[..who].map(elder => shared_beats(elder, ride.lives[who])).max()
}

// The beat and the option that made a rider.
pub fn way_of(ride: Ride, who: Int) -> (Int, Int)? {
  beat = try birth(ride, who)
  if ride.lives[who].history[beat].event is :chose(choice) { (beat, choice.option) } else { none }
}

// Which life was the reader's when `beat` began. That's `ride.you` unless a gate has been used
// since.
pub fn held_at(ride: Ride, beat: Int) -> Int {
  var who = ride.you
  for later in reverse beat..ride.beat {
    if ride.lives[who].history[later].event is :met(other, :swap) { who = other }
  }

  who
}

// What the reader chose at each beat, in whichever life was theirs then.
pub fn choices(ride: Ride) -> List<Choice?> {
  List.filled_by(ride.beat, beat => {
    event = ride.lives[held_at(ride, beat)].history[beat].event
    if event is :chose(choice) { some(choice) } else { none }
  })
}

// What a beat did to a rider.
pub fn changes_at(life: Life, beat: Int) -> List<Effect> {
  changes(life.before(beat), life.before(beat + 1))
}

// How far a life was from the reader's when `beat` began.
pub fn apart_at(ride: Ride, who: Int, beat: Int) -> Int {
  difference(ride.lives[held_at(ride, beat)].before(beat), ride.lives[who].before(beat))
}

// Who came to the wire on each night that's over.
pub fn visitors(ride: Ride) -> List<Int> {
  var found = List<Int>()
  for beat in 0..ride.beat {
    if ride.lives[held_at(ride, beat)].history[beat].event is :met(other, _) { found.push(other) }
  }

  found
}

// On how many nights a rider stood at the wire, on either side of it. The nights before they set
// out belong to the rider that they came from.
pub fn nights_at_wire(ride: Ride, who: Int) -> Int {
  first_beat = birth(ride, who) else 0
  ride.lives[who].history[first_beat..].count(entry => entry.event is :met(_, _))
}

pub fn has_swapped(ride: Ride) -> Bool {
  ride.yours().history.any(entry => entry.event is :met(_, :swap))
}
