// What's said of a parting, when it happens and afterward.
import ../rules/calendar
import ../rules/hindsight
import ../rules/life { Life }
import ../rules/ride { Ride }
import ../rules/trail

// Tells of the riders that the reader's choice at this beat made, if it was a choice.
pub fn new_riders_line(ride: Ride, beat: Int) -> Text? {
  var names = List<Text>()
  for who in 0..ride.lives.size {
    if hindsight.birth(ride, who) == beat { names.push(hindsight.name(ride, ride.you, who)) }
  }

  if names.is_empty() { return none }
  verb = if names.size == 1 { "rides" } else { "ride" }
  "Across the wire {verb} {names.join(", and ")}."
}

// Where two lives parted, from the side of `ours`.
pub fn parting_line(ours: Life, theirs: Life) -> Text {
  claim hindsight.parting(ours, theirs) is some(fork)
    and result
      == "You were one person until the {calendar.hour_of(fork.beat).name} of day {fork.beat / 4 + 1}, when you {trail.option_of(fork.ours).deed}."

  parting = hindsight.parting(ours, theirs) else panic("any two riders have parted")
  "You were one person until the {calendar.hour_of(parting.beat).name} of day {parting.day()}, when you {trail.option_of(parting.ours).deed}."
}
