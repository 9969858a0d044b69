// What's met on the trail. Each sight stands on the origin, with the reader coming from the left.
import browser
import math { tau }

import ../rules/scene { Sight }
import ./beasts { Build, Gait }
import ./camera { Camera }
import ./color { Color, hex }
import ./pen { Pen, disc, glow, lines, oval, placed, scatter, segment, shape, use_color }
import ./people

pub fn draw(pen: Pen, camera: Camera, sight: Sight) {
  (ink, seconds) = (camera.light.ink, camera.seconds)
  use_color(pen, ink)
  match sight {
    :calf => placed(pen, 10.0, -32.0, 0.9, () => beasts.draw(pen, beasts.calf, Gait {
      phase: seconds * 5.0,
      stride: 0.35,
    }))
    :dog => facing_you(pen, beasts.dog, 1.1)
    :mule => facing_you(pen, beasts.mule, 0.85)
    :goat => well(pen)
    :crow => crow_tree(pen)
    :dead_tree => dead_tree(pen)
    :ewes => flock(pen, seconds)
    :colt => colt_and_snake(pen, seconds)
    :walker => person(pen, 0.0, 0.85)
    :stranger => person(pen, 0.0, 1.1)
    :wagon => wagon(pen, camera)
    :mended_wagon => mended_wagon(pen, camera)
    :motorcar => motorcar(pen, seconds)
    :balloon => balloon(pen, ink, seconds)
    :telephone => ringing_telephone(pen, seconds)
    :quiet_telephone => telephone(pen)
    :windmill => windmill(pen, 0.0)
    :turning_windmill => windmill(pen, seconds * 1.2)
    :shack => shack(pen, camera)
    :hives => hives(pen, seconds)
    :rock => rock(pen)
    :flood => flood(pen, camera)
    :fire => grass_fire(pen, seconds)
    :haystack => haystack(pen)
    :campfire => fireside(pen, ink, seconds)
  }
}

fn mirrored(pen: Pen, x: F64, scale: F64, paint: fn()) {
  placed(pen, x, 0.0, scale, () => {
    pen.scale(-1, 1)
    paint()
  })
}

fn facing_you(pen: Pen, build: Build, scale: F64) {
  mirrored(pen, 0.0, scale, () => beasts.draw(pen, build, Gait {}))
}

fn person(pen: Pen, x: F64, scale: F64) { mirrored(pen, x, scale, () => people.standing(pen)) }

fn well(pen: Pen) {
  shape(pen, "M-28 0 L-26 -24 L26 -24 L28 0Z M-36 -66 L0 -84 L36 -66Z")
  lines(pen, "M-22 -24 V-68 M22 -24 V-68 M-22 -54 H31 v9 h6", 3.5)
  lines(pen, "M0 -54 V-40 m-5 0 h10 l-1 9 h-8Z", 1.5)
}

fn dead_tree(pen: Pen) {
  shape(pen, "M8 0 Q16 -30 12 -72 L20 -76 Q26 -30 30 0Z")
  lines(pen, "M16 -70 L0 -104 L-34 -116 M17 -72 L36 -112 L34 -150 M20 -48 L54 -74", 5.0)
  lines(pen, "M0 -104 L4 -138 L-8 -154 M36 -112 L62 -130 M54 -74 L76 -78 M54 -74 L58 -96", 2.2)
  oval(pen, 38.0, -118.0, 12.0, 6.0)
}

fn crow_tree(pen: Pen) {
  dead_tree(pen)
  placed(pen, -24.0, -116.0, 1.2, () => mirrored(pen, 0.0, 1.0, () => beasts.perched_crow(pen)))
}

fn flock(pen: Pen, seconds: F64) {
  for index in 0..7 {
    gait = Gait { phase: seconds * 3.0 + F64(index), stride: 0.3 }
    placed(
      pen,
      F64(index) * 50.0 - 40.0,
      -12.0 - 8.0 * scatter(index, 1),
      0.95,
      () => beasts.draw(pen, beasts.ewe, gait),
    )
  }
}

fn colt_and_snake(pen: Pen, seconds: F64) {
  placed(pen, 56.0, -22.0, 1.0, () => facing_you(pen, beasts.horse, 0.62))
  lines(
    pen,
    "M-44 {(seconds * 30.0).sin() - 10.0} L-40 -2 H-18 Q-12 -6 -20 -7 H-32 Q-34 -12 -24 -12 Q-18 -16 -23 -22 Q-22 -27 -14 -25",
    3.2,
  )
}

fn wheel(pen: Pen, x: F64, y: F64, radius: F64) {
  pen.line_width = 3
  pen.begin_path()
  pen.arc(x, y, radius, 0, tau)
  pen.stroke()
  for spoke in 0..10 {
    angle = F64(spoke) * tau / 10.0
    segment(pen, x, y, x + angle.cos() * radius, y + angle.sin() * radius, 1.3)
  }
}

fn wagon(pen: Pen, camera: Camera) {
  person(pen, -52.0, 0.95)
  wheel(pen, 78.0, -22.0, 22.0)
  lines(pen, "M-14 -8 L-36 0", 3.0)
  wagon_body(pen, camera)
}

fn mended_wagon(pen: Pen, camera: Camera) {
  person(pen, -52.0, 0.95)
  wheel(pen, 78.0, -22.0, 22.0)
  wheel(pen, 6.0, -22.0, 22.0)
  lines(pen, "M-14 -30 L-38 0", 3.0)

  // The body is turned about the back axle, until its bed is level.
  placed(pen, 78.0, -26.0, 1.0, () => {
    pen.rotate(0.229)
    pen.translate(-78, 26)
    wagon_body(pen, camera)
  })
}

// This is drawn with its front end down.
fn wagon_body(pen: Pen, camera: Camera) {
  shape(pen, "M-16 -4 L104 -32 L102 -54 L-24 -26Z")
  use_color(pen, camera.light.horizon.toward(hex(0xffffff), 0.3))
  shape(pen, "M-18 -27 L-32 -72 Q30 -74 94 -104 L98 -53Z")
  use_color(pen, camera.light.ink, 0.4)
  lines(pen, "M12 -35 L2 -75 M42 -41 L34 -82 M70 -47 L64 -91", 1.2)
}

fn motorcar(pen: Pen, seconds: F64) {
  wheel(pen, -14.0, -15.0, 14.0)
  wheel(pen, 66.0, -15.0, 14.0)
  shape(pen, "M-30 -22 V-46 H12 L18 -38 H44 L50 -58 H78 Q86 -40 84 -22Z")
  lines(pen, "M12 -46 V-70 M80 -56 L84 -78 H30 M20 -40 L28 -54 m-5 -3 l10 6", 2.5)
  person(pen, 112.0, 0.95)
  for puff in 0..5 {
    age = (seconds * 0.6 + F64(puff) / 5.0).floor_mod(1.0)
    use_color(pen, hex(0xffffff), 0.6 * (1.0 - age))
    disc(pen, -26.0 - age * 16.0, -50.0 - age * 60.0, 3.0 + age * 13.0)
  }
}

fn balloon(pen: Pen, ink: Color, seconds: F64) {
  (x, y) = (70.0 + 6.0 * (seconds * 0.7).sin(), -140.0 + 3.0 * seconds.sin())
  segment(pen, 0.0, -84.0, x, y, 1.0)
  placed(pen, x, y, 1.0, () => {
    use_color(pen, hex(0xb8462f))
    shape(pen, "M-8 -30 C-60 -70 -44 -122 0 -122 C44 -122 60 -70 8 -30Z")
    use_color(pen, hex(0xf3e2c0))
    shape(pen, "M-3 -30 C-24 -70 -18 -122 0 -122 C18 -122 24 -70 3 -30Z")
    use_color(pen, ink)
    shape(pen, "M-11 -12 H11 L9 1 H-9Z")
    lines(pen, "M-10 -12 L-8 -30 M10 -12 L8 -30", 1.0)
    disc(pen, -2.0, -17.0, 3.5)
  })
}

fn telephone(pen: Pen) {
  lines(pen, "M0 -24 V-150 M-18 -138 H18", 5.0)
  shape(pen, "M-22 -98 h22 v30 h-22Z")
  lines(pen, "M16 -138 Q30 -96 70 -88", 0.8)
}

fn ringing_telephone(pen: Pen, seconds: F64) {
  telephone(pen)
  if seconds.floor_mod(2.0) < 1.1 {
    lines(pen, "M-29 -96 q-6 10 0 20 M-36 -101 q-9 15 0 30", 1.5)
  }
}

fn windmill(pen: Pen, angle: F64) {
  lines(pen, "M-26 0 L-4 -168 H4 L26 0", 3.0)
  lines(
    pen,
    "M-26 0 L20 -44 H-20 L15 -86 H-15 L10 -126 H-10 L4 -168 M26 0 L-20 -44 M20 -44 L-15 -86 M15 -86 L-10 -126",
    1.2,
  )
  shape(pen, "M44 0 V-28 H118 V0Z M0 -174 H36 L58 -186 V-160 L36 -171 H0Z")
  for blade in 0..14 {
    placed(pen, 0.0, -172.0, 1.0, () => {
      pen.rotate(angle + F64(blade) * tau / 14.0)
      shape(pen, "M0 0 L32 -5 L32 4Z")
    })
  }
}

fn shack(pen: Pen, camera: Camera) {
  shape(pen, "M-20 0 V-72 H-30 L40 -108 L112 -70 H102 V0Z M78 -86 V-112 H86 V-80Z")
  use_color(pen, camera.light.ink.toward(camera.light.ground, 0.45))
  shape(pen, "M0 0 V-58 H28 V0Z M54 -56 h13 v22 h-13Z M69 -56 h13 v22 h-13Z")
}

fn hives(pen: Pen, seconds: F64) {
  person(pen, 132.0, 0.95)
  for x in [0.0, 42.0, 84.0] {
    placed(
      pen,
      x,
      0.0,
      1.0,
      () => shape(pen, "M-16 0 V-12 H-14 Q-16 -42 0 -44 Q16 -42 14 -12 H16 V0 H12 V-8 H-12 V0Z"),
    )
  }

  use_color(pen, hex(0xf5cf4a))
  for bee in 0..16 {
    turn = seconds * (1.0 + scatter(bee, 1)) + F64(bee)
    disc(pen, 42.0 + turn.sin() * 62.0, -56.0 + (turn * 1.7).cos() * 16.0, 1.3)
  }
}

fn rock(pen: Pen) {
  shape(pen, "M22 0 L8 -42 L-22 -76 L-8 -104 L40 -96 L84 -56 L112 0Z")
  use_color(pen, hex(0x39482f), 0.8)
  oval(pen, -8.0, 0.0, 34.0, 5.0)
  use_color(pen, hex(0x8fb85a))
  lines(pen, "M-24 -1 l-3 -9 M-22 -1 l2 -11 M-2 0 l-2 -10 M1 0 l4 -8", 1.4)
}

fn flood(pen: Pen, camera: Camera) {
  use_color(pen, hex(0x6f6a5c).toward(camera.light.zenith, 0.35))
  shape(pen, "M-70 36 Q10 -30 24 -70 Q30 -120 96 -143 H112 Q70 -112 104 -70 Q160 -20 190 36Z")
  use_color(pen, hex(0xf0eadb), 0.55)
  for ripple in 0..22 {
    near = (camera.seconds * 0.3 + scatter(ripple, 1)).floor_mod(1.0)
    x = 62.0 + (scatter(ripple, 2) - 0.5) * (30.0 + 150.0 * near * near)
    placed(
      pen,
      x,
      -100.0 + 115.0 * near,
      0.4 + near,
      () => lines(pen, "M-9 0 q4 -4 9 0 q4 3 9 -1", 1.1),
    )
  }
}

fn haystack(pen: Pen) { shape(pen, "M-40 -8 Q-42 -60 -8 -66 Q26 -60 24 -8Z") }

fn grass_fire(pen: Pen, seconds: F64) {
  haystack(pen)
  for puff in 0..12 {
    age = (seconds * 0.15 + F64(puff) / 12.0).floor_mod(1.0)
    glow(
      pen,
      110.0 + 120.0 * scatter(puff, 1) - age * 200.0,
      -40.0 - age * 200.0,
      40.0 + age * 70.0,
      hex(0x33261f),
      0.7 * (1.0 - age),
    )
  }

  glow(pen, 150.0, -24.0, 170.0, hex(0xff8a3c), 0.55)
  for index in 0..22 {
    (x, y) = (70.0 + 190.0 * scatter(index, 2), -34.0 + F64(index) * 1.7)
    placed(pen, x, y, 0.9 + 1.2 * scatter(index, 3), () => people.flames(pen, seconds + F64(index)))
  }
}

fn fireside(pen: Pen, ink: Color, seconds: F64) {
  people.campfire(pen, ink, seconds)
  person(pen, 46.0, 0.98)
  lines(pen, "M-17 0 L0 -46 L17 0", 1.6)
}
