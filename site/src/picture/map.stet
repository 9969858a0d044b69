// Draws the map of where the riders parted.
import browser

import ../rules/calendar
import ../rules/hindsight
import ../rules/ride { Ride }
import ./chart { Chart, Signpost, curve, trail_width }
import ./color { Color, hex }
import ./pen { Pen, disc, lines, placed, segment, use_color }
import ./people
import ./stage { Spot }

// The map is ink on paper, so its colors are deeper than the panorama's.
const paper = hex(0xefe2c6)
const ink = hex(0x2f231b)
const your_ink = hex(0xc4660e)
const their_ink = hex(0x1f5f7d)
const echo_ink = hex(0xa82050)

const typeface =
  "\"Iowan Old Style\", \"Palatino Linotype\", Palatino, Georgia, \"Liberation Serif\", serif"

pub fn draw(pen: Pen, chart: Chart, ride: Ride, other: Int, hovered: Int?) {
  use_color(pen, paper)
  pen.fill_rect(0, 0, chart.width, chart.height)
  pen.line_cap = :round
  pen.line_join = :round
  days(pen, chart, ride)
  for who, trail in chart.trails {
    use_color(pen, their_ink, if who == hovered { 0.9 } else { 0.26 })
    trace(pen, trail.points[trail.birth..], if who == hovered { 2.0 } else { trail_width })
  }

  echoes(pen, chart, ride, hovered)
  fence(pen, chart)
  road(pen, chart)
  post = chart.signpost(ride, other) else return
  other_ink = if ride.echoed_ride(other) is none { their_ink } else { echo_ink }
  use_color(pen, other_ink)
  trace(pen, chart.trails[other].points[post.beat..], 3.0)
  use_color(pen, your_ink)
  trace(pen, chart.trails[ride.you].points, 4.0)
  visits(pen, chart, ride)
  signpost(pen, chart, post, other_ink)
}

fn days(pen: Pen, chart: Chart, ride: Ride) {
  // No test can read a canvas's words, so this says what's written, and where.
  claim caption.calls.size == 7
  claim every column in chart.columns(ride) {
    caption(text: column.heading, x: column.middle()) called
  }

  pen.text_align = :center
  pen.font = "13px {typeface}"
  for day, column in chart.columns(ride) {
    use_color(pen, ink, if day % 2 == 0 { 0.05 } else { 0.0 })
    pen.fill_rect(column.left, 0, column.right - column.left, chart.height)
    caption(pen, column.heading, column.middle(), 22.0, ink, 0.75)
  }
}

fn trace(pen: Pen, points: [Spot], width: F64) {
  pen.line_width = width
  pen.begin_path()
  for spot in curve(points) { pen.line_to(spot.x, spot.y) }

  pen.stroke()
  disc(pen, points[points.size - 1].x, points[points.size - 1].y, width + 1.5)
}

// Those who repeat an earlier ride lie over the other trails, and each ends in a ring.
fn echoes(pen: Pen, chart: Chart, ride: Ride, hovered: Int?) {
  use_color(pen, echo_ink)
  for who, trail in chart.trails {
    if ride.echoed_ride(who) is none { continue }
    trace(pen, trail.points[trail.birth..], if who == hovered { 2.6 } else { 1.8 })
    end = trail.points[ride.beat]
    placed(pen, end.x, end.y, 1.0, () => lines(pen, "M-8 0 a8 8 0 1 0 16 0 a8 8 0 1 0 -16 0", 1.5))
  }
}

fn fence(pen: Pen, chart: Chart) {
  use_color(pen, ink, 0.8)
  y = chart.fence()
  segment(pen, 0.0, y, chart.width, y, 1.0)
  for post in 0..(chart.width / 14.0).to_int_clamped() {
    segment(pen, F64(post) * 14.0 + 7.0, y - 3.5, F64(post) * 14.0 + 7.0, y + 3.5, 1.2)
  }

  for day in 0..calendar.days {
    if not calendar.has_gate(day) { continue }
    night = (day + 1) * calendar.beats_a_day - 1
    placed(pen, (chart.x(night) + chart.x(night + 1)) / 2.0, y, 1.0, () => {
      use_color(pen, paper)
      pen.fill_rect(-8, -6, 16, 12)
      use_color(pen, ink)
      lines(pen, "M-8 -8 V7 M8 -8 V7 M-8 -5 H8 L-8 5 H8", 1.4)
    })
  }
}

// The reader's own way. It shows only where a swap has taken their present life off it.
fn road(pen: Pen, chart: Chart) {
  use_color(pen, your_ink)
  pen.set_line_dash([5, 7])
  segment(pen, chart.x(0), chart.y(none), chart.x(calendar.beats), chart.y(none), 2.0)
  pen.set_line_dash(List<F64>())
}

// Each night has a fire, and a dotted line to it from wherever the visitor came.
fn visits(pen: Pen, chart: Chart, ride: Ride) {
  for day, visitor in hindsight.visitors(ride) {
    from = chart.trails[visitor].points[(day + 1) * calendar.beats_a_day - 1]
    use_color(pen, ink, 0.65)
    disc(pen, from.x, from.y, 3.0)
    pen.set_line_dash([1, 5])
    segment(pen, from.x, from.y, from.x, chart.fence(), 1.3)
    pen.set_line_dash(List<F64>())
    placed(pen, from.x, chart.fence() + 34.0, 0.6, () => people.flames(pen, 0.0))
  }
}

// Rings the parting, and writes below the road what each rider did there.
fn signpost(pen: Pen, chart: Chart, post: Signpost, other_ink: Color) {
  fork = post.spot
  use_color(pen, ink)
  segment(pen, fork.x, fork.y, fork.x, chart.height - 44.0, 1.0)
  disc(pen, fork.x, fork.y, 7.0)
  use_color(pen, paper)
  disc(pen, fork.x, fork.y, 4.5)

  pen.font = "italic 15px {typeface}"
  half = max(pen.measure_text(post.yours).width, pen.measure_text(post.theirs).width) / 2.0 + 8.0
  x = max(min(fork.x, chart.width - half), half)
  caption(pen, post.yours, x, chart.height - 29.0, your_ink.toward(ink, 0.3))
  caption(pen, post.theirs, x, chart.height - 11.0, other_ink)
}

fn caption(pen: Pen, text: Str, x: F64, y: F64, color: Color, opacity: F64 = 1.0) {
  use_color(pen, color, opacity)
  pen.fill_text(text, x, y)
}
