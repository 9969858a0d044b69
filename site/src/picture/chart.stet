// Where everything goes on the map. Time runs to the right, the reader's road runs along the near
// side of the fence, and each other life is as far beyond it as it then differed from the reader's.
import ../rules/calendar
import ../rules/hindsight
import ../rules/life { part_at, shared_beats }
import ../rules/ride { Ride }
import ../rules/trail { option_of }
import ./color { mix }
import ./stage { Spot }

const top_margin = 46.0
const bottom_margin = 84.0
const road_offset = 14.0

// A trail has a point for the start of each beat, and one for the end of the ride.
pub data Trail { points: List<Spot>, birth: Int }

pub data Chart { width: F64, height: F64, trails: List<Trail> = [], farthest: Int }

pub fn Chart.new(ride: Ride, width: F64, height: F64) -> Chart {
  distances = List.filled_by(
    ride.lives.size,
    who => List.filled_by(ride.beat + 1, beat => distance(ride, who, beat)),
  )
  farthest = distances.flatten().filter_map(it => it).max() else 0
  var chart = Chart { width, height, farthest }
  for who, row in distances {
    points = List.filled_by(row.size, beat => Spot { x: chart.x(beat), y: chart.y(row[beat]) })
    chart.trails.push(Trail { points, birth: hindsight.birth(ride, who) else 0 })
  }

  chart
}

// This is none while the life is one with the reader's.
fn distance(ride: Ride, who: Int, beat: Int) -> Int? {
  held = ride.lives[hindsight.held_at(ride, beat)]
  if shared_beats(held, ride.lives[who]) >= beat {
    none
  } else {
    hindsight.apart_at(ride, who, beat)
  }
}

pub fn Chart.x(self, beat: Int) -> F64 {
  margin = min(@width * 0.05, 40.0)
  mix(margin, @width - margin, F64(beat) / F64(calendar.beats))
}

pub fn Chart.fence(self) -> F64 { @height - bottom_margin }

pub fn Chart.y(self, distance: Int?) -> F64 {
  apart = distance else return @fence() + road_offset
  mix(@fence() - 8.0, top_margin, F64(apart) / F64(max(@farthest, 1)))
}

// Where you parted from another rider, and what each of you did there.
pub data Signpost { beat: Int, spot: Spot, yours: Text, theirs: Text }

pub fn Chart.signpost(self, ride: Ride, other: Int) -> Signpost? {
  claim (result is none) == (other == ride.you)
  claim if result is some(post) {
    part_at(ride.lives[ride.you], ride.lives[other], post.beat)
      and ride.lives[ride.you].history[post.beat].event is :chose(your_choice)
      and ride.lives[other].history[post.beat].event is :chose(their_choice)
      and post.yours == "You {option_of(your_choice).deed}"
      and post.theirs == "They {option_of(their_choice).deed}"
  }

  parting = try hindsight.parting(ride.yours(), ride.lives[other])
  Signpost {
    beat: parting.beat,
    spot: @trails[ride.you].points[parting.beat],
    yours: "You {option_of(parting.ours).deed}",
    theirs: "They {option_of(parting.theirs).deed}",
  }
}

// The rider whose own trail passes nearest to a point, if any is close.
pub fn Chart.rider_near(self, point: Spot, except: Int) -> Int? {
  var best: Int? = none, least = 24.0
  for who, trail in @trails {
    if who == except { continue }
    for beat in trail.birth..trail.points.size - 1 {
      away = distance_to_leg(point, trail.points[beat], trail.points[beat + 1])
      if away < least { (best, least) = (who, away) }
    }
  }

  best
}

fn distance_to_leg(point: Spot, from: Spot, to: Spot) -> F64 {
  (across, down) = (to.x - from.x, to.y - from.y)
  along = ((point.x - from.x) * across + (point.y - from.y) * down)
    / max(across * across + down * down, 0.001)
  share = along.clamp(0.0, 1.0)
  (mix(from.x, to.x, share) - point.x).hypot(mix(from.y, to.y, share) - point.y)
}
