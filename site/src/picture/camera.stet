// The picture's own units. Across, 0 is the middle of the canvas. Down, the bottom is at `floor`,
// and a tall canvas shows more sky above 0.
import ./light { Light }

pub const horizon = 222.0
pub const fence_line = 326.0
pub const trail_line = 366.0
pub const floor = 400.0

// What every part of one frame needs to know. `reach` is half of the width, and `scroll` is how far
// the reader has ridden.
pub data Camera { reach: F64, top: F64, scroll: F64, seconds: F64, light: Light }

// How large things are that stand at `y`, which is also how fast they go by.
pub fn scale_at(y: F64) -> F64 { (y - horizon + 12.0) / (trail_line - horizon + 12.0) }

// Calls `draw` with the number and the position of each item in view, of an endless row whose items
// are `spacing` apart and go by at `speed`.
pub fn Camera.each_in_row(self, spacing: F64, speed: F64, draw: fn(Int, F64)) {
  shift = @scroll * speed
  first = ((shift - @reach) / spacing).floor().to_int_clamped() - 1
  last = ((shift + @reach) / spacing).ceil().to_int_clamped() + 1
  for index in first..=last { draw(index, F64(index) * spacing - shift) }
}
