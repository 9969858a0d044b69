import ../rules/logbook { Logbook }
import ../rules/wander { wander }

test "a trail leaves the road at its parting, and goes out by how far apart it is" {
  chart = Chart(Logbook { seed: 30, moves: [:choose(1)] }.replay(), 1200.0, 400.0)

  // The road is at 330, and 0 to 8 apart runs from 308 up to 46. The one with the key is 6 apart.
  expect chart.trails[0].points == [Spot { x: 40.0, y: 330.0 }, Spot { x: 80.0, y: 330.0 }]
  expect chart.trails[1].points == [Spot { x: 40.0, y: 330.0 }, Spot { x: 80.0, y: 111.5 }]
  expect chart.trails[2].points == [Spot { x: 40.0, y: 330.0 }, Spot { x: 80.0, y: 46.0 }]
  expect chart.rider_near(Spot { x: 84.0, y: 112.0 }, 0, 0) == 1
  expect chart.rider_near(Spot { x: 600.0, y: 112.0 }, 0, 0) is none
}

test "each night's visitor is the farthest out on the map" (seed: u32, picks: [u8; 28]) {
  ride = wander(seed, picks).replay()
  chart = Chart(ride, 1000.0, 400.0)
  for day, visitor in hindsight.visitors(ride) {
    heights = chart.trails.map(trail => trail.points[day * 4 + 3].y)
    expect heights[visitor] == heights.min()
  }

  expect chart.trails.count(trail => trail.points[28].y > chart.fence()) == 1
}

test "each day's column runs from its own morning to the next" {
  ride = Ride(30)
  columns = Chart(ride, 1200.0, 400.0).columns(ride)
  expect columns.map(column => column.left.round())
    == [40.0, 200.0, 360.0, 520.0, 680.0, 840.0, 1000.0]
  expect columns.map(column => column.middle().round())
    == [120.0, 280.0, 440.0, 600.0, 760.0, 920.0, 1080.0]
}

test "the signpost stands at the parting, and gives each side its own choice" {
  ride = wander(30, [0; 28]).replay()
  expect Chart(ride, 1200.0, 400.0).signpost(ride, 8) == Signpost {
    beat: 8,
    spot: Spot { x: 360.0, y: 330.0 },
    yours: "You gave the prospector the blanket",
    theirs: "They burned a fence post",
  }
}

test "clicking anywhere on a rider's own trail comes round to that rider" (
  seed: u32,
  picks: [u8; 28],
  leg: u8,
  along: u8,
) {
  ride = wander(seed, picks).replay()
  chart = Chart(ride, 1080.0, 400.0)
  for who, trail in chart.trails {
    if who == ride.you { continue }
    beat = trail.birth + leg % (28 - trail.birth)
    spot = on_bezier(trail.points[beat], trail.points[beat + 1], F64(along) / 255.0)

    var picked = ride.you
    for _ in ride.lives {
      picked = chart.rider_near(spot, ride.you, picked) else panic("the click picked nobody")
      if picked == who { break }
    }

    expect picked == who
  }
}

// A leg is the cubic curve that leaves one point level and reaches the next one level.
fn on_bezier(from: Spot, to: Spot, t: F64) -> Spot {
  (middle, u) = ((from.x + to.x) / 2.0, 1.0 - t)
  (a, b, c, d) = (u * u * u, 3.0 * u * u * t, 3.0 * u * t * t, t * t * t)
  Spot { x: a * from.x + (b + c) * middle + d * to.x, y: (a + b) * from.y + (c + d) * to.y }
}
