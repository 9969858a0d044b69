// What a later ride says of the rides before it, and of the echoes who repeat them.
import ../rules/calendar
import ../rules/hindsight
import ../rules/ride { Ride }
import ../rules/trail
import ../rules/turning { Turning }
import ./book

// The ride and the turning that a later ride came from. A damaged save may not have the scene.
pub fn origin_line(turning: Turning) -> Text {
  if turning.chosen_at(turning.beat) is some(before)
      and book.scenes.get(before.scene) is some(scene)
      and scene.options.get(turning.option) is some(option) {
    (hour, day) = (calendar.hour_of(turning.beat), calendar.day_of(turning.beat) + 1)
    "From ride {turning.from}, at “{scene.title}” on the {hour.name} of day {day}, where you {option.deed}."
  } else {
    "From ride {turning.from}."
  }
}

// What's added to an echo's name.
pub fn echo_mark(ride: Ride, who: Int) -> Text? {
  "as you rode in ride {try ride.echoed_ride(who)}"
}

// What the newest echo chose at this beat, if it's after their turning and their life isn't the
// reader's.
pub fn echo_line(ride: Ride, beat: Int) -> Text? {
  (who, turning) = (try ride.newest_echo(), try ride.origin())
  if who == ride.you or beat <= turning.beat { return none }
  :chose(choice) = ride.lives[who].history[beat].event else return none

  // A name in two parts needs a comma at each end of the second.
  var known_for = try hindsight.known_for(ride, ride.you, who)
  if known_for.has(',') { known_for.add(",") }
  done = "The one who {known_for} {trail.option_of(choice).deed}"
  if turning.chosen_at(beat) == choice {
    "{done}, as you did before."
  } else {
    "{done}, which isn't what you did at this hour before."
  }
}
