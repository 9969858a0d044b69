// The picture across the top of the page.
import browser

import ./camera { Camera, floor }
import ./land
import ./light { light_for }
import ./pen { Pen, fit }
import ./sky

// However narrow the canvas is, it shows at least this many units across.
const least_width = 560.0

pub view Panorama() {
  <canvas
    class="panorama"
    role="img"
    aria-label="A fence across dry country"
    on.mount={await animate(element)}
  ></canvas>
}

fn animate(canvas: HTMLCanvasElement) {
  pen = canvas.get_context("2d") else return
  loop {
    seconds = (await Window.next_frame()) / 1000.0
    (width, height) = fit(canvas, pen)
    scale = min(height / floor, width / least_width)
    pen.translate(width / 2.0, height - floor * scale)
    pen.scale(scale, scale)
    draw(pen, Camera {
      reach: width / scale / 2.0,
      top: floor - height / scale,
      scroll: seconds * 70.0,
      seconds,
      light: light_for(:dusk, :clear),
    })
  }
}

fn draw(pen: Pen, camera: Camera) {
  pen.line_cap = :round
  pen.line_join = :round
  sky.draw(pen, camera)
  land.draw_distance(pen, camera)
  land.draw_fence(pen, camera, none)
  land.draw_foreground(pen, camera)
}
