// Short ways to draw on a canvas.
import browser
import math { tau }

import ./color { Color }

pub type Pen = CanvasRenderingContext2D

// Gives a canvas one pixel for each of the screen's, up to twice its CSS size, and returns that
// size. The pen then draws in CSS pixels.
pub fn fit(canvas: HTMLCanvasElement, pen: Pen) -> (F64, F64) {
  ratio = min(window.device_pixel_ratio, 2.0)
  (width, height) = (F64(canvas.client_width), F64(canvas.client_height))
  (across, down) =
    ((width * ratio).to_int_clamped(1, 8192), (height * ratio).to_int_clamped(1, 8192))
  if canvas.width != across { canvas.width = across }
  if canvas.height != down { canvas.height = down }
  pen.set_transform(ratio, 0, 0, ratio, 0, 0)
  (width, height)
}

// Draws with the origin at a point, and then puts the pen back as it was.
pub fn placed(pen: Pen, x: F64, y: F64, scale: F64, draw: fn()) {
  pen.save()
  pen.translate(x, y)
  pen.scale(scale, scale)
  draw()
  pen.restore()
}

pub fn use_color(pen: Pen, color: Color, opacity: F64 = 1.0) {
  style = color.css(opacity)
  pen.fill_style = style
  pen.stroke_style = style
}

// These two take an SVG path.
pub fn shape(pen: Pen, path: Str) { pen.fill(Path2D(path)) }

pub fn lines(pen: Pen, path: Str, width: F64) {
  pen.line_width = width
  pen.stroke(Path2D(path))
}

pub fn segment(pen: Pen, x: F64, y: F64, to_x: F64, to_y: F64, width: F64) {
  pen.line_width = width
  pen.begin_path()
  pen.move_to(x, y)
  pen.line_to(to_x, to_y)
  pen.stroke()
}

pub fn oval(pen: Pen, x: F64, y: F64, across: F64, down: F64) {
  pen.begin_path()
  pen.ellipse(x, y, across, down, 0, 0, tau)
  pen.fill()
}

pub fn disc(pen: Pen, x: F64, y: F64, radius: F64) { oval(pen, x, y, radius, radius) }

pub fn glow(pen: Pen, x: F64, y: F64, radius: F64, color: Color, opacity: F64) {
  fade = pen.create_radial_gradient(x, y, 0, x, y, radius)
  fade.add_color_stop(0, color.css(opacity))
  fade.add_color_stop(0.35, color.css(opacity * 0.35))
  fade.add_color_stop(1, color.css(0.0))
  pen.fill_style = fade
  disc(pen, x, y, radius)
}

// A number from 0 to 1 that looks random, and is always the same for the same arguments.
pub fn scatter(index: Int, salt: Int) -> F64 {
  mixed = u32.wrap(index) *% 0x9e3779b1 +% u32.wrap(salt) *% 0x85ebca6b
  stirred = (mixed ^ (mixed >> 15)) *% 0x2c1b3c6d
  F64((stirred ^ (stirred >> 13)) % 10_000) / 10_000.0
}
