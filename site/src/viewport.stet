// Which part of the world the canvas shows.
import shading { Camera2d, vec2 }

// The cave, with the sky above it and a margin of rock, in cells.
const whole = Camera2d { top_left: vec2(-1.5, -6.5), size: vec2(46, 26.5) }

// The canvas's size is in the page's pixels.
pub data Viewport { width: F64 = 1.0, height: F64 = 1.0 }

pub fn Viewport.camera(self) -> Camera2d {
  size = vec2(F32(@width), F32(@height)) / F32(@cell_pixels())
  Camera2d { top_left: whole.top_left + (whole.size - size) / 2, size }
}

// The size of a cell when the whole world just fits.
fn Viewport.cell_pixels(self) -> F64 { min(@width / whole.size.x, @height / whole.size.y) }
