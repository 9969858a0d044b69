// Where everything goes on the map. Time runs to the right, the reader's road runs along the near
// side of the fence, and each other life is as far beyond it as it then differed from the reader's.
import ../rules/calendar
import ../rules/hindsight
import ../rules/life { part_at, shared_beats }
import ../rules/ride { Ride }
import ../rules/trail { option_of }
import ./color { mix }
import ./stage { Spot }

const top_margin = 46.0
const bottom_margin = 84.0
const road_offset = 14.0
const click_reach = 24.0
const pieces_a_leg = 16

pub const trail_width = 1.1

// A trail has a point for the start of each beat, and one for the end of the ride.
pub data Trail { points: List<Spot>, birth: Int }

pub data Chart { width: F64, height: F64, trails: List<Trail> = [], farthest: Int }

pub fn Chart.new(ride: Ride, width: F64, height: F64) -> Chart {
  distances = List.filled_by(
    ride.lives.size,
    who => List.filled_by(ride.beat + 1, beat => distance(ride, who, beat)),
  )
  farthest = distances.flatten().filter_map(it => it).max() else 0
  var chart = Chart { width, height, farthest }
  for who, row in distances {
    points = List.filled_by(row.size, beat => Spot { x: chart.x(beat), y: chart.y(row[beat]) })
    chart.trails.push(Trail { points, birth: hindsight.birth(ride, who) else 0 })
  }

  chart
}

// This is none while the life is one with the reader's.
fn distance(ride: Ride, who: Int, beat: Int) -> Int? {
  held = ride.lives[hindsight.held_at(ride, beat)]
  if shared_beats(held, ride.lives[who]) >= beat {
    none
  } else {
    hindsight.apart_at(ride, who, beat)
  }
}

pub fn Chart.x(self, beat: Int) -> F64 {
  margin = min(@width * 0.05, 40.0)
  mix(margin, @width - margin, F64(beat) / F64(calendar.beats))
}

pub fn Chart.fence(self) -> F64 { @height - bottom_margin }

pub fn Chart.y(self, distance: Int?) -> F64 {
  apart = distance else return @fence() + road_offset
  mix(@fence() - 8.0, top_margin, F64(apart) / F64(max(@farthest, 1)))
}

// A day's stretch of the map, and the words at its head.
pub data Column { left: F64, right: F64, heading: Text }

pub fn Column.middle(self) -> F64 { (@left + @right) / 2.0 }

pub fn Chart.columns(self, ride: Ride) -> List<Column> {
  claim result.size == 7
  claim every day, column in result {
    column.heading
      == if column.right - column.left < 125.0 {
        "Day {day + 1}"
      } else {
        "Day {day + 1} · {ride.forecast[day].label}"
      }
  }

  var columns = List<Column>()
  for day, weather in ride.forecast {
    (left, right) = (@x(day * calendar.beats_a_day), @x((day + 1) * calendar.beats_a_day))
    heading = if right - left < 125.0 { "Day {day + 1}" } else { "Day {day + 1} · {weather.label}" }
    columns.push(Column { left, right, heading })
  }

  columns
}

// Where you parted from another rider, and what each of you did there.
pub data Signpost { beat: Int, spot: Spot, yours: Text, theirs: Text }

pub fn Chart.signpost(self, ride: Ride, other: Int) -> Signpost? {
  claim (result is none) == (other == ride.you)
  claim if result is some(post) {
    part_at(ride.lives[ride.you], ride.lives[other], post.beat)
      and ride.lives[ride.you].history[post.beat].event is :chose(your_choice)
      and ride.lives[other].history[post.beat].event is :chose(their_choice)
      and post.yours == "You {option_of(your_choice).deed}"
      and post.theirs == "They {option_of(their_choice).deed}"
  }

  parting = try hindsight.parting(ride.yours(), ride.lives[other])
  Signpost {
    beat: parting.beat,
    spot: @trails[ride.you].points[parting.beat],
    yours: "You {option_of(parting.ours).deed}",
    theirs: "They {option_of(parting.theirs).deed}",
  }
}

// The line through a trail's points, in short straight pieces. The map draws this very line, so a
// click is measured against what the reader sees.
pub fn curve(points: [Spot]) -> List<Spot> {
  var line: List<Spot> = [points[0]]
  for leg in 1..points.size {
    (from, to) = (points[leg - 1], points[leg])
    for piece in 1..=pieces_a_leg {
      // This is a Bézier curve that's level at both ends.
      t = F64(piece) / F64(pieces_a_leg)
      (across, down) = (t * (1.5 - 1.5 * t + t * t), t * t * (3.0 - 2.0 * t))
      line.push(Spot { x: mix(from.x, to.x, across), y: mix(from.y, to.y, down) })
    }
  }

  line
}

// The rider whose own trail passes nearest to a point, if any is close. Where several run together,
// it's the next of them after `picked`, so that more clicks reach them all.
pub fn Chart.rider_near(self, point: Spot, except: Int, picked: Int) -> Int? {
  var close = List<(Int, F64)>(), least = click_reach
  for who, trail in @trails {
    away = distance_to_line(point, curve(trail.points[trail.birth..]))
    if who == except or away >= click_reach { continue }
    close.push((who, away))
    least = min(least, away)
  }

  nearest = close.filter(((_, away)) => away <= least + trail_width).map(((who, _)) => who)
  if nearest.first_where(who => who > picked) is some(next) { next } else { nearest.first() }
}

fn distance_to_line(point: Spot, line: [Spot]) -> F64 {
  var least = (line[0].x - point.x).hypot(line[0].y - point.y)
  for end in 1..line.size {
    least = min(least, distance_to_piece(point, line[end - 1], line[end]))
  }

  least
}

fn distance_to_piece(point: Spot, from: Spot, to: Spot) -> F64 {
  (across, down) = (to.x - from.x, to.y - from.y)
  along = ((point.x - from.x) * across + (point.y - from.y) * down)
    / max(across * across + down * down, 0.001)
  share = along.clamp(0.0, 1.0)
  (mix(from.x, to.x, share) - point.x).hypot(mix(from.y, to.y, share) - point.y)
}
