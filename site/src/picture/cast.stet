// Draws the riders where the stage has them.
import browser

import ./beasts { Gait }
import ./camera { Camera, fence_line, scale_at, trail_line }
import ./color { amber, ghost, hex, rose }
import ./pen { Pen, glow, oval, placed, use_color }
import ./people { Look }
import ./stage { Shot, Stage }

// Draws those on one side of the fence, from the back to the front.
pub fn draw(pen: Pen, camera: Camera, stage: Stage, shot: Shot, is_far_side: Bool) {
  for who in stage.spots.sorted_indexes((a, b) => a.y < b.y) {
    spot = stage.spots[who]
    if (spot.y < fence_line) != is_far_side { continue }

    // Those beyond the wire are drawn a little small, so that two dozen of them aren't a crowd.
    scale = scale_at(spot.y) * (1.0 - 0.3 * beyond_wire(spot.y))
    placed(pen, spot.x, spot.y, scale, () => draw_one(pen, camera, stage, shot, who))
  }
}

fn draw_one(pen: Pen, camera: Camera, stage: Stage, shot: Shot, who: Int) {
  (rider, at, to) = (shot.cast[who].rider, stage.spots[who], shot.spot(who, camera.reach))
  is_echo = shot.cast[who].is_echo
  (look, seconds) = (look_at(camera, at.y, is_echo), camera.seconds + F64(who) * 0.37)
  use_color(pen, camera.light.ink, 0.16)
  oval(pen, -4.0, 1.0, 52.0, 4.0)
  if is_echo { glow(pen, 0.0, -50.0, 130.0, rose, 0.6 * beyond_wire(at.y)) }

  // A rider who is changing places has to walk there, even if the others have stopped.
  drift = min(((to.x - at.x).abs() + (to.y - at.y).abs()) / 60.0, 0.6)
  is_at_wire = who == shot.you or who == shot.guest
  is_settled = shot.is_camp and stage.has_stopped() and not (is_at_wire and drift > 0.25)
  if not is_settled {
    if stage.has_stopped() and drift > 0.2 and to.x < at.x - 10.0 { pen.scale(-1, 1) }
    people.mounted(pen, rider, look, gait_of(stage, who, drift), seconds)
  } else if is_at_wire {
    if who == shot.guest { pen.scale(-1, 1) }
    people.camped(pen, rider, look, seconds)
  } else {
    glow(pen, 0.0, -8.0, 70.0, if is_echo { rose } else { amber }, 0.5)
    people.flames(pen, seconds)
  }
}

fn gait_of(stage: Stage, who: Int, drift: F64) -> Gait {
  pace = min(stage.speed / 130.0, 1.0)
  steps = if pace > drift { stage.steps } else { stage.seconds * 7.0 }
  Gait { phase: steps + F64(who), stride: max(pace, drift) }
}

// This is 0 for a rider at the wire, and 1 for any that's well beyond it.
fn beyond_wire(y: F64) -> F64 { ((fence_line - 10.0 - y) / 20.0).clamp(0.0, 1.0) }

// Riders turn pale as they cross the fence, and fade into the haze beyond it. One who repeats an
// earlier ride turns rose instead, and never fades.
fn look_at(camera: Camera, y: F64, is_echo: Bool) -> Look {
  light = camera.light
  crossed = ((trail_line - 14.0 - y) / (trail_line - 14.0 - fence_line)).clamp(0.0, 1.0)
  haze = beyond_wire(y) * (0.25 + (fence_line - y) / 280.0)

  // On bright ground it takes a deeper color to be seen.
  glare = ((light.ground.green - 112.0) / 14.0).clamp(0.0, 1.0)
  pale = if is_echo {
    rose.toward(hex(0xc21e5c), glare)
  } else {
    ghost.toward(hex(0x2f7396), glare).toward(light.ground, haze + 0.2 * light.dark)
  }

  Look {
    body: light.ink.toward(pale, crossed),
    accent: amber.toward(hex(0xffffff), crossed).toward(light.ground, haze),
  }
}
