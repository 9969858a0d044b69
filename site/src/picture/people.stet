// Riders, on horseback and on foot, with what can be seen of their belongings.
import browser

import ../rules/rider { Rider }
import ./beasts { Gait }
import ./color { Color, hex }
import ./pen { Pen, disc, glow, lines, oval, placed, shape, use_color }

// A figure is one flat `body` color, with a neckerchief in its side's `accent`.
pub data Look { body: Color, accent: Color }

const parasol_yellow = hex(0xf5cf4a)
const flame = hex(0xffb050)

// The part of a person from the waist up, with the waist at the origin.
fn torso(pen: Pen) {
  shape(pen, "M-8 2 L-8 -20 Q-7 -28 0 -29 Q7 -28 7 -20 L7 2Z")
  disc(pen, 1.0, -34.0, 5.4)
  shape(
    pen,
    "M-13 -40 Q-9 -36 1 -36 Q11 -36 15 -40 Q11 -39 7 -39 L6 -47 Q1 -45 -4 -47 L-5 -39 Q-9 -39 -13 -40Z",
  )
}

fn neckerchief(pen: Pen, color: Color, seconds: F64) {
  flutter = (seconds * 6.0).sin() * 2.0
  use_color(pen, color)
  shape(pen, "M6 -29 L3 -23 L-5 -27 L-16 {flutter - 24.0} L-12 -28 L-18 {flutter - 31.0} L-4 -30Z")
}

pub fn standing(pen: Pen) {
  lines(pen, "M-3 -32 L-5 -2 L-1 -2 M3 -32 L4 -2 L8 -2", 5.5)
  placed(pen, 0.0, -34.0, 1.0, () => {
    torso(pen)
    lines(pen, "M3 -23 L9 -11 L17 -14", 4.0)
  })
}

pub fn mounted(pen: Pen, rider: Rider, look: Look, gait: Gait, seconds: F64) {
  mount(pen, rider, look, gait, seconds)
  use_color(pen, look.body)
  placed(pen, 0.0, -62.0 + gait.bounce() * 1.6, 1.0, () => {
    lines(pen, "M15 -9 Q36 0 59 -5", 0.8)

    // A worn-out rider slumps over the saddle.
    pen.rotate(if rider.strength <= 1 { 0.3 } else { 0.02 })
    torso(pen)
    lines(pen, "M1 -23 L6 -11 L16 -9", 4.0)
    if rider.things.has(:fiddle) { fiddle(pen) }
    if rider.things.has(:parasol) { parasol(pen) }
    neckerchief(pen, look.accent, seconds)
  })
}

// A rider who has got down for the night, and stands by a fire in front of the horse.
pub fn camped(pen: Pen, rider: Rider, look: Look, seconds: F64) {
  placed(pen, -92.0, -2.0, 1.0, () => mount(pen, rider, look, Gait {}, seconds))
  placed(pen, 38.0, 6.0, 1.0, () => campfire(pen, look.body, seconds))
  use_color(pen, look.body)
  standing(pen)
  placed(pen, 0.0, -34.0, 1.0, () => neckerchief(pen, look.accent, seconds))
}

fn mount(pen: Pen, rider: Rider, look: Look, gait: Gait, seconds: F64) {
  use_color(pen, look.body)
  beasts.draw(pen, beasts.horse, gait)
  for friend in rider.companions { beasts.companion(pen, friend, gait, seconds) }
  if rider.things.has(:blanket) { oval(pen, -19.0, -66.0 + gait.bounce(), 8.0, 6.0) }
  if rider.things.has(:lantern) {
    glow(pen, -24.0, -46.0, 30.0, flame, 0.6)
    use_color(pen, flame)
    shape(pen, "M-27 -50 h6 v9 h-6Z")
  }
}

fn fiddle(pen: Pen) {
  oval(pen, -12.0, -10.0, 4.5, 8.0)
  lines(pen, "M-12 -14 L-17 -34", 2.0)
}

fn parasol(pen: Pen) {
  lines(pen, "M14 -9 L2 -68", 1.3)
  use_color(pen, parasol_yellow)
  shape(
    pen,
    "M-22 -48 Q-18 -66 2 -67 Q22 -70 30 -58 Q22 -60 17 -55 Q10 -58 4 -53 Q-3 -55 -9 -50 Q-15 -53 -22 -48Z",
  )
}

pub fn campfire(pen: Pen, logs: Color, seconds: F64) {
  glow(pen, 0.0, -8.0, 105.0 + 5.0 * (seconds * 9.0).sin(), flame, 0.55)
  flames(pen, seconds)
  use_color(pen, logs)
  lines(pen, "M-11 1 L10 -3 M-10 -3 L11 1", 3.0)
}

pub fn flames(pen: Pen, seconds: F64) {
  sway = (seconds * 8.0).sin() * 3.0
  height = 24.0 + (seconds * 11.0).sin() * 3.0
  use_color(pen, hex(0xf47a2e))
  shape(pen, "M-8 -1 Q-11 -11 {sway} {-height} Q2 -13 6 -16 Q11 -7 8 -1Z")
  use_color(pen, hex(0xffe09a))
  shape(pen, "M-4 -1 Q-5 -7 {-sway / 2.0} {-height / 2.0} Q5 -6 4 -1Z")
}
