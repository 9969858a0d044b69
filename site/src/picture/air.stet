// The weather that's drawn in front of everything else.
import browser

import ../rules/weather { Weather }
import ./camera { Camera, floor, horizon, trail_line }
import ./color { hex }
import ./pen { Pen, disc, glow, lines, placed, scatter, use_color }

pub fn draw(pen: Pen, camera: Camera, weather: Weather) {
  pen.save()

  // The weather blows itself out by night.
  pen.global_alpha = 1.0 - camera.light.dark
  match weather {
    :clear => {}
    :wind => wind(pen, camera)
    :heat => glow(pen, camera.light.sun_across * camera.reach, 90.0, 700.0, hex(0xfff6d8), 0.45)
    :dust => dust(pen, camera)
    :rain => rain(pen, camera, -0.12)
    :storm => storm(pen, camera)
    :frost => snow(pen, camera)
  }

  pen.restore()
}

// Where one of many specks is. They fly at about the given speeds, and wrap round at the edges.
fn speck(camera: Camera, index: Int, across: F64, down: F64) -> (F64, F64) {
  time = camera.seconds * (0.7 + 0.6 * scatter(index, 20))
  (width, height) = (2.0 * camera.reach + 120.0, floor - camera.top)
  x = (scatter(index, 21) * width + across * time - camera.scroll).floor_mod(width) - width / 2.0
  (x, (scatter(index, 22) * height + down * time).floor_mod(height) + camera.top)
}

// Draws each speck as the line that it flies along in `blur` seconds.
fn streaks(pen: Pen, camera: Camera, count: Int, across: F64, down: F64, blur: F64) {
  pen.line_width = 0.9
  pen.begin_path()
  for index in 0..count {
    (x, y) = speck(camera, index, across, down)
    pen.move_to(x, y)
    pen.line_to(x + across * blur, y + down * blur)
  }

  pen.stroke()
}

fn wind(pen: Pen, camera: Camera) {
  use_color(pen, hex(0xfff3d9), 0.35)
  streaks(pen, camera, 36, -520.0, 8.0, 0.1)

  use_color(pen, camera.light.ink, 0.8)
  (x, _) = speck(camera, 1, -190.0, 0.0)
  placed(pen, x, trail_line - 34.0 - 18.0 * (camera.seconds * 3.0).sin().abs(), 1.0, () => {
    pen.rotate(-camera.seconds * 6.0)
    lines(
      pen,
      "M-11 0 A11 10 0 1 1 4 10 A9 11 0 1 1 9 -4 A8 6 0 1 1 -4 -6 L7 6 M-9 6 L8 -8 M0 -13 L-2 12",
      0.9,
    )
  })
}

fn dust(pen: Pen, camera: Camera) {
  for index in 0..(camera.reach / 50.0).to_int_clamped() {
    (x, y) = speck(camera, index, -130.0, 0.0)
    toward_edge = (x / (camera.reach + 60.0)).powi(2)
    glow(pen, x, y, 260.0, hex(0xc98a4e), 0.5 * (1.0 - toward_edge))
  }

  use_color(pen, hex(0xf0c890), 0.5)
  streaks(pen, camera, 150, -480.0, 20.0, 0.015)
}

fn rain(pen: Pen, camera: Camera, slant: F64) {
  use_color(pen, hex(0xdfe9f0), 0.4)
  streaks(pen, camera, 190, 520.0 * slant, 520.0, 0.03)
}

// There's one soft flash every five seconds, and none at the start, which is what a still picture
// shows.
fn storm(pen: Pen, camera: Camera) {
  rain(pen, camera, -0.45)
  since = (camera.seconds + 2.0).floor_mod(5.0)
  if since > 0.6 { return }

  strike = ((camera.seconds + 2.0) / 5.0).to_int_clamped()
  (x, fade) = ((scatter(strike, 23) - 0.5) * 1.6 * camera.reach, 1.0 - since / 0.6)
  glow(pen, x, 120.0, 420.0, hex(0xdfe2ff), 0.5 * fade)
  use_color(pen, hex(0xffffff), fade)
  placed(
    pen,
    x,
    horizon,
    1.0,
    () => lines(
      pen,
      "M0 0 l-8 -34 l12 -10 l-18 -46 l14 -8 l-6 -44 l10 -30 M-14 -90 l-22 18 l2 26",
      1.8,
    ),
  )
}

fn snow(pen: Pen, camera: Camera) {
  use_color(pen, hex(0xffffff), 0.8)
  for index in 0..90 {
    (x, y) = speck(camera, index, -14.0, 20.0)
    disc(pen, x + 5.0 * (camera.seconds + F64(index)).sin(), y, 0.6 + scatter(index, 24))
  }
}
