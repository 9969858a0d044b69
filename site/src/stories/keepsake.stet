// The file that "Keep both journals" downloads.
import ../rules/calendar
import ../rules/hindsight
import ../rules/ride { Ride }
import ./earlier_rides
import ./epilogue { epilogue }
import ./journal
import ./partings

// Your journal and another rider's as plain text, each with its epilogue. `number` is the ride's.
pub fn text(ride: Ride, number: Int, other: Int) -> Text {
  var head = "ACROSS THE LONG FENCE"
  if ride.origin() is some(turning) {
    head.add("\n\nRide {number}. {earlier_rides.origin_line(turning)}")
  }

  var title = "The journal of {hindsight.name(ride, ride.you, other)}"
  if earlier_rides.echo_mark(ride, other) is some(mark) { title.add(", {mark}") }
  [
    head,
    partings.parting_line(ride.yours(), ride.lives[other]),
    whole(ride, ride.you, "Your journal"),
    whole(ride, other, title),
  ].join("\n\n") + "\n"
}

fn whole(ride: Ride, who: Int, title: Str) -> Text {
  var pages = "== {title} =="
  for day in 0..calendar.days {
    pages.add("\n\n{journal.heading(ride, day)}")
    for beat in journal.beats_of(ride, day) { pages.add("\n{journal.line(ride, who, beat)}") }
  }

  "{pages}\n\nAfterward\n{epilogue(ride.lives[who])}"
}
