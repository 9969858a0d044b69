// The picture across the top of the page.
import browser

import ./air
import ./camera { Camera, floor, trail_line }
import ./cast
import ./land
import ./pen { Pen, fit, placed }
import ./sights
import ./sky
import ./stage { Shot, Stage }

// Whatever its shape, the canvas shows at least this many units each way.
const least_width = 540.0
const least_height = 350.0

// How far past the middle of the picture a sight stands, once the riders have stopped.
const sight_ahead = 110.0

pub view Panorama(shot: Shot, label: Str) {
  live wanted = shot

  fn animate(canvas: HTMLCanvasElement) {
    pen = canvas.get_context("2d") else return
    var last_frame = await Window.next_frame()
    var stage: Stage? = none
    loop {
      now = await Window.next_frame()
      (reach, top) = frame(canvas, pen)

      // A hidden tab gets no frames, so a long gap counts as a short one.
      elapsed = min(now - last_frame, 100.0) / 1000.0
      last_frame = now

      // For someone who has asked for less motion, each shot is a still picture.
      is_still = Window.matches_media("(prefers-reduced-motion: reduce)")
      var next = stage else Stage(@wanted, reach)
      if is_still { next = Stage(@wanted, reach) } else { next.advance(@wanted, reach, elapsed) }
      draw(
        pen,
        Camera { reach, top, scroll: next.scroll, seconds: next.seconds, light: next.light },
        next,
        @wanted,
      )
      stage = next
    }
  }

  <canvas class="panorama" role="img" aria-label={label} on.mount={await animate(element)}></canvas>
}

// Sets the pen to the picture's units, and returns a camera's `reach` and `top`.
fn frame(canvas: HTMLCanvasElement, pen: Pen) -> (F64, F64) {
  (width, height) = fit(canvas, pen)
  scale = max(min(height / least_height, width / least_width), 0.1)
  pen.translate(width / 2.0, height - floor * scale)
  pen.scale(scale, scale)
  (width / scale / 2.0, floor - height / scale)
}

fn draw(pen: Pen, camera: Camera, stage: Stage, shot: Shot) {
  pen.line_cap = :round
  pen.line_join = :round
  sky.draw(pen, camera)
  land.draw_distance(pen, camera)
  cast.draw(pen, camera, stage, shot, true)
  land.draw_fence(pen, camera, stage.gate)
  if stage.prop is some(prop) {
    placed(pen, prop.at - stage.scroll + sight_ahead, trail_line, 1.0, () => {
      pen.global_alpha = prop.opacity
      sights.draw(pen, camera, prop.sight)
    })
  }

  cast.draw(pen, camera, stage, shot, false)
  air.draw(pen, camera, shot.weather)
  land.draw_foreground(pen, camera)
}
