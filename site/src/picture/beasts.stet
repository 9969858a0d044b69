// Animals in silhouette. Each faces right, and stands on the origin.
import browser
import math { pi }

import ../rules/kit { Companion }
import ./pen { Pen, lines, oval, placed, segment, shape }

// `phase` goes round once for each step, and `stride` is 0 for an animal that's standing still.
pub data Gait { phase: F64 = 0.0, stride: F64 = 0.0 }

pub fn Gait.bounce(self) -> F64 { (@phase * 2.0).sin() * 1.3 * @stride }

// The legs hang from `front` and `back`, at the height `hip`. `trim` is drawn as lines.
pub data Build { body: Text, trim: Text = "", front: F64, back: F64, hip: F64, limb: F64 }

const horse_body = "M-34 -62 C-22 -66 -10 -58 4 -60 L14 -66 C22 -80 34 -90 46 -90 L47 -98 L52 -89 C57 -84 62 -75 67 -68 "
  + "C68 -63 62 -60 59 -63 C54 -68 49 -68 45 -74 C40 -67 37 -58 35 -50 C34 -41 28 -35 20 -34 "
  + "C6 -30 -10 -32 -20 -38 C-26 -32 -38 -35 -42 -46 C-44 -54 -41 -60 -34 -62Z"

pub const horse = Build {
  body: horse_body + "M-38 -60 C-52 -62 -53 -44 -55 -22 C-47 -30 -45 -44 -42 -52Z",
  front: 25.0,
  back: -31.0,
  hip: 44.0,
  limb: 9.0,
}

pub const mule = Build {
  body: horse_body
    + "M44 -88 L38 -110 L48 -92 L50 -111 L53 -88Z M-26 -58 L-22 -80 Q-6 -88 10 -80 L12 -58Z",
  trim: "M-40 -57 Q-48 -48 -47 -28",
  front: 25.0,
  back: -31.0,
  hip: 42.0,
  limb: 9.0,
}

pub const dog = Build {
  body: "M-15 -23 Q-2 -22 9 -25 L14 -32 L14 -38 L19 -33 L22 -32 L29 -28 L28 -25 L19 -24 Q17 -13 9 -12 Q0 -12 -7 -16 Q-18 -11 -15 -23Z",
  trim: "M-15 -22 Q-23 -24 -22 -33",
  front: 10.0,
  back: -12.0,
  hip: 17.0,
  limb: 4.0,
}

pub const goat = Build {
  body: "M-17 -31 L10 -31 L16 -42 L21 -43 L29 -35 L27 -32 L25 -26 L23 -32 L20 -33 Q18 -17 9 -16 Q-4 -12 -16 -17 Q-20 -24 -17 -31Z",
  trim: "M19 -43 Q16 -51 9 -49 M-17 -30 L-20 -35 M17 -40 L12 -39",
  front: 11.0,
  back: -13.0,
  hip: 21.0,
  limb: 4.0,
}

pub const calf = Build {
  body: "M-24 -42 L14 -42 L24 -47 L21 -52 L30 -50 L41 -38 L39 -33 L27 -34 Q22 -22 14 -20 L-20 -20 Q-28 -28 -24 -42Z",
  trim: "M-24 -41 Q-30 -34 -29 -20",
  front: 14.0,
  back: -18.0,
  hip: 27.0,
  limb: 6.5,
}

pub const ewe = Build {
  body: "M-16 -28 Q-10 -35 -3 -31 Q4 -35 11 -30 L16 -33 L26 -28 L25 -24 L17 -23 Q15 -11 4 -11 Q-8 -9 -15 -13 Q-23 -20 -16 -28Z",
  front: 9.0,
  back: -11.0,
  hip: 16.0,
  limb: 3.5,
}

pub fn draw(pen: Pen, build: Build, gait: Gait) {
  placed(pen, 0.0, gait.bounce(), 1.0, () => {
    shape(pen, build.body)
    lines(pen, build.trim, 2.2)
  })

  // In a trot, the legs move in diagonal pairs.
  leg(pen, build, build.front, gait.phase, gait.stride, 0.04)
  leg(pen, build, build.front - 3.0, gait.phase + pi, gait.stride, -0.06)
  leg(pen, build, build.back, gait.phase + pi - 0.4, gait.stride, -0.34)
  leg(pen, build, build.back + 3.0, gait.phase - 0.4, gait.stride, -0.16)
}

// `rest` is the thigh's angle from straight down. The knee bends while the leg swings forward.
fn leg(pen: Pen, build: Build, x: F64, phase: F64, stride: F64, rest: F64) {
  half = build.hip / 2.0
  thigh = rest + phase.sin() * 0.5 * stride
  shin = thigh - rest - max(phase.cos(), 0.0) * 0.95 * stride
  (knee_x, knee_y) = (x + thigh.sin() * half, -build.hip + thigh.cos() * half)
  segment(pen, x, -build.hip, (x + knee_x) / 2.0, (knee_y - build.hip) / 2.0, build.limb)
  segment(pen, x, -build.hip, knee_x, knee_y, build.limb * 0.62)
  segment(
    pen,
    knee_x,
    knee_y,
    knee_x + shin.sin() * half,
    knee_y + shin.cos() * half,
    build.limb * 0.45,
  )
}

pub fn perched_crow(pen: Pen) {
  shape(pen, "M-13 1 L-4 -9 Q0 -12 2 -15 Q6 -17 8 -14 L13 -12 L8 -11 Q7 -3 1 -2 L1 2 L-1 2 L-2 -2Z")
}

fn flying_crow(pen: Pen, seconds: F64) {
  flap = (seconds * 7.0).sin() * 11.0
  oval(pen, 0.0, 0.0, 7.0, 2.8)
  shape(pen, "M5 -3 L13 0 L5 2Z M-5 0 L-13 -2 L-13 3Z M4 0 L-3 {flap} L-8 {flap * 1.2} L-4 0Z")
}

// Each companion has its own place beside a horse at the origin.
pub fn companion(pen: Pen, friend: Companion, gait: Gait, seconds: F64) {
  quick = Gait { ..gait, phase: gait.phase * 1.6 }
  match friend {
    :dog => placed(pen, -76.0, 10.0, 0.95, () => draw(pen, dog, quick))
    :goat => placed(pen, -122.0, 9.0, 0.95, () => draw(pen, goat, quick))
    :mule => placed(pen, -160.0, -3.0, 0.78, () => draw(pen, mule, Gait {
      ..gait,
      phase: gait.phase + 1.0,
    }))
    :crow =>
      placed(pen, -44.0, -128.0 + 4.0 * (seconds * 1.3).sin(), 1.0, () => flying_crow(pen, seconds))
  }
}
