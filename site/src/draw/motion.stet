// The rules move things a whole cell at a time, and this smooths their steps.
import shading { Vec2 }
import ../rules/cell { Cell }
import ./shapes { center_of }

// A curve through the last three cells, which eases each start and stop and rounds each corner. It
// never leaves the middle cell, so things that the rules keep apart are drawn apart.
pub fn glide(before: Cell, from: Cell, at: Cell, phase: F32) -> Vec2 {
  middle = center_of(from)
  middle
    + (center_of(before) - middle) * ((1 - phase) * (1 - phase) / 2)
    + (center_of(at) - middle) * (phase * phase / 2)
}

test "a glide goes on from where the last tick's ended" {
  (a, b, c) = (Cell(0, 0), Cell(1, 0), Cell(1, 1))
  expect glide(a, a, b, 0) == center_of(a)
  expect glide(a, a, b, 1) == glide(a, b, c, 0)
  expect glide(a, b, c, 1) == glide(b, c, c, 0)
  expect glide(b, c, c, 1) == center_of(c)
}
