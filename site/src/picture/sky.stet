import browser

import ./camera { Camera, horizon }
import ./color { hex }
import ./pen { Pen, disc, glow, oval, placed, scatter, shape, use_color }

pub fn draw(pen: Pen, camera: Camera) {
  light = camera.light
  sky = pen.create_linear_gradient(0, camera.top, 0, horizon)
  sky.add_color_stop(0, light.zenith.css())
  sky.add_color_stop(0.5, light.zenith.toward(light.horizon, 0.36).css())
  sky.add_color_stop(1, light.horizon.css())
  pen.fill_style = sky
  pen.fill_rect(-camera.reach, camera.top, 2.0 * camera.reach, horizon - camera.top + 1.0)

  if light.dark > 0.05 { stars(pen, camera) }
  sun(pen, camera)
  clouds(pen, camera)
}

fn stars(pen: Pen, camera: Camera) {
  shine = camera.light.dark * (1.0 - camera.light.cloud)
  for index in 0..140 {
    height = scatter(index, 2)
    twinkle = 0.75 + 0.25 * (camera.seconds * 2.0 + F64(index)).sin()
    use_color(pen, hex(0xfff6e0), shine * twinkle * (0.15 + 0.85 * height))
    x = (scatter(index, 1) * 2.0 - 1.0) * camera.reach
    disc(pen, x, horizon - height * (horizon - camera.top), 0.4 + scatter(index, 3).powi(4) * 1.2)
  }

  placed(pen, -0.55 * camera.reach, 105.0, 1.0, () => {
    moonlight = shine * camera.light.dark.powi(3)
    glow(pen, 0.0, 0.0, 80.0, hex(0xc9d4ff), 0.22 * moonlight)
    use_color(pen, hex(0xf4efdc), moonlight)
    shape(pen, "M4 -15 A15.5 15.5 0 1 0 13 8 A13 13 0 0 1 4 -15Z")
  })
}

fn sun(pen: Pen, camera: Camera) {
  light = camera.light
  (x, y) = (light.sun_across * camera.reach, horizon - light.sun_height * 180.0 - 12.0)
  shine = (1.0 - light.cloud) * (1.0 - light.dark)
  glow(pen, x, y, 230.0, hex(0xffe2a6), 0.7 * shine)
  use_color(pen, hex(0xfff4d6), min(shine * 1.2, 1.0))
  disc(pen, x, y, 32.0 - 16.0 * light.sun_height)
}

// Long, flat clouds, which thicken into a lid as the weather closes in.
fn clouds(pen: Pen, camera: Camera) {
  light = camera.light
  tint = light.horizon
    .toward(hex(0xffffff), 0.3 * (1.0 - light.dark))
    .toward(light.zenith.toward(light.ink, 0.4), light.cloud)
  use_color(pen, tint, 0.16 + 0.22 * light.cloud)
  drifting = Camera {
    ..camera,
    reach: camera.reach + 200.0,
    scroll: camera.scroll + camera.seconds * 90.0,
  }

  drifting.each_in_row(110.0, 0.03, (index, x) => {
    size = (scatter(index, 4) - 0.45 + light.cloud) * 150.0
    if size <= 0.0 { return }
    y = 160.0 - scatter(index, 5) * (150.0 - camera.top)
    oval(pen, x, y, size * 1.3, size * (0.06 + 0.07 * light.cloud))
    oval(pen, x + size * 0.4, y - size * 0.08, size * 0.7, size * (0.07 + 0.07 * light.cloud))
  })
}
