// The mesas, the plain and the fence.
import browser

import ./camera { Camera, fence_line, floor, horizon, scale_at, trail_line }
import ./color { hex }
import ./pen { Pen, lines, oval, placed, scatter, segment, shape, use_color }

// The page's own background, which the bottom of the picture fades into.
const page_color = hex(0x1b1412)

const mesas = [
  "M-150 0 L-96 -20 L-84 -46 L-70 -50 L34 -50 L44 -44 L52 -22 L130 0Z",
  "M-90 0 L-40 -24 L-32 -64 L-22 -68 L4 -66 L10 -30 L18 -29 L20 -56 L26 -56 L31 -22 L96 0Z",
  "M-190 0 L-110 -16 L-60 -30 L-20 -24 L30 -38 L80 -20 L180 0Z",
  "M-170 0 L-120 -14 L-108 -32 L-10 -34 L-2 -46 L70 -45 L84 -18 L160 0Z",
]

const plants = [
  "M0 0 L-9 -11 M0 0 L-4 -15 M0 0 L1 -17 M0 0 L6 -14 M0 0 L11 -9",
  "M0 0 Q-3 -7 -8 -9 M2 0 Q2 -8 0 -12 M4 0 Q6 -6 11 -8",
  "M0 0 L-1 -7 L-8 -12 M-1 -7 L3 -15 M0 -4 L9 -10 L13 -10 M-5 -10 L-5 -15 M6 -8 L8 -14",
]

pub fn draw_distance(pen: Pen, camera: Camera) {
  light = camera.light
  rock = light.ground.toward(light.zenith, 0.4).toward(light.ink, 0.2)
  use_color(pen, light.horizon.toward(rock, 0.35))
  mesa_row(pen, camera, 230.0, 0.02, 0.7)
  use_color(pen, light.horizon.toward(rock, 0.75))
  mesa_row(pen, camera, 470.0, 0.05, 1.0)

  plain = pen.create_linear_gradient(0, horizon, 0, floor)
  plain.add_color_stop(0, light.ground.toward(light.horizon, 0.55).css())
  plain.add_color_stop(0.35, light.ground.css())
  plain.add_color_stop(1, light.ground.toward(light.ink, 0.3).css())
  pen.fill_style = plain
  pen.fill_rect(-camera.reach, horizon, 2.0 * camera.reach, floor - horizon)

  use_color(pen, light.horizon, 0.12)
  pen.fill_rect(-camera.reach, trail_line - 12.0, 2.0 * camera.reach, 22.0)
  for y in [230.0, 242.0, 260.0, 284.0, 310.0, 340.0] { scrub_row(pen, camera, y) }
}

fn mesa_row(pen: Pen, camera: Camera, spacing: F64, speed: F64, size: F64) {
  camera.each_in_row(spacing, speed, (index, x) => {
    salt = spacing.to_int_clamped()
    outline = mesas[(index + salt).floor_mod(mesas.size)]
    scale = size * (0.6 + 0.6 * scatter(index, salt))
    placed(
      pen,
      x + scatter(index, salt + 1) * spacing * 0.5,
      horizon + 1.0,
      scale,
      () => shape(pen, outline),
    )
  })
}

fn scrub_row(pen: Pen, camera: Camera, y: F64) {
  (scale, salt) = (scale_at(y), y.to_int_clamped())
  use_color(pen, camera.light.ground.toward(camera.light.ink, 0.2 + 0.35 * scale), 0.8)
  spacing = 60.0 + 90.0 * scale
  camera.each_in_row(spacing, scale, (index, x) => {
    down = y + (scatter(index, salt + 1) - 0.5) * 22.0 * scale
    placed(pen, x + scatter(index, salt) * spacing, down, scale, () => {
      if scatter(index, salt + 2) < 0.25 {
        oval(pen, 0.0, -1.0, 7.0, 2.5)
      } else {
        lines(pen, plants[(index + salt).floor_mod(plants.size)], 1.4)
      }
    })
  })
}

pub const post_spacing = 96.0
const post_height = 54.0

// A gate hangs from a post, by its number from the start of the ride. `swing` is 0 while it's shut.
pub data Gate { post: Int, swing: F64 = 0.0 }

pub fn draw_fence(pen: Pen, camera: Camera, gate: Gate?) {
  light = camera.light
  wire = light.ink.toward(hex(0x9aa4c8), 0.6 * light.dark)
  camera.each_in_row(post_spacing, scale_at(fence_line), (index, x) => {
    use_color(
      pen,
      light.ink.toward(light.ground, 0.15),
      if index - 1 == gate?.post { 0.0 } else { 1.0 },
    )
    segment(
      pen,
      x,
      fence_line,
      x + lean(index),
      fence_line - post_height - 6.0 * scatter(index, 8),
      4.5,
    )
    if gate is some(hung) and hung.post == index {
      use_color(pen, light.ink.toward(hex(0xa9835c), 0.75))
      return placed(pen, x, fence_line, 1.0, () => draw_gate(pen, hung.swing))
    }

    use_color(pen, wire, 0.75)
    for height in [0.3, 0.6, 0.9] {
      placed(pen, x, fence_line - post_height * height, 1.0, () => strand(pen))
    }
  })
}

fn draw_gate(pen: Pen, swing: F64) {
  lines(pen, "M0 0 V-104 M96 0 V-104 M-9 -99 H105", 5.0)
  pen.transform(1.0 - 1.5 * swing, 0.14 * swing, 0, 1, 0, 0)
  lines(pen, "M5 -6 H91 V-50 H5Z M5 -21 H91 M5 -36 H91 M5 -6 L91 -50", 2.6)
}

fn lean(post: Int) -> F64 { (scatter(post, 7) - 0.5) * 4.0 }

fn strand(pen: Pen) {
  lines(
    pen,
    "M0 0 Q48 5 96 0 M22 0 l4 4 m0 -4 l-4 4 M46 0.5 l4 4 m0 -4 l-4 4 M70 0 l4 4 m0 -4 l-4 4",
    0.8,
  )
}

pub fn draw_foreground(pen: Pen, camera: Camera) {
  fade = pen.create_linear_gradient(0, trail_line + 4.0, 0, floor)
  fade.add_color_stop(0, page_color.css(0.0))
  fade.add_color_stop(1, page_color.css())
  pen.fill_style = fade
  pen.fill_rect(-camera.reach, trail_line, 2.0 * camera.reach, floor - trail_line + 2.0)

  use_color(pen, page_color)
  camera.each_in_row(120.0, 1.3, (index, x) => {
    plant = plants[index.floor_mod(plants.size)]
    placed(
      pen,
      x + 100.0 * scatter(index, 9),
      floor,
      1.2 + scatter(index, 10),
      () => lines(pen, plant, 1.3),
    )
  })
}
