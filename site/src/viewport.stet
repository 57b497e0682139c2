// Which part of the world the canvas shows.
import shading { Camera2d, Vec2, vec2 }
import extra/gestures { Motion }
import extra/zoomable/zoom { Extent, Zoom }
import ./rules/cell { Cell }

// The cave, with the sky above it and a margin of rock, in cells.
const whole = Camera2d { top_left: vec2(-1.5, -6.5), size: vec2(46, 26.5) }
const most_zoom = 6.0

// The canvas's size is in the page's pixels. `chosen` is none until someone pans or zooms.
pub data Viewport { width: F64 = 1.0, height: F64 = 1.0, chosen: Zoom? = none }

pub fn Viewport.camera(self) -> Camera2d {
  top_left = @place_at(0.0, 0.0)
  Camera2d { top_left, size: @place_at(@width, @height) - top_left }
}

pub fn Viewport.cell_at(self, x: F64, y: F64) -> Cell {
  place = @place_at(x, y)
  Cell(place.x.round().to_int_clamped(-999, 999), place.y.round().to_int_clamped(-999, 999))
}

pub fn Viewport.middle(self) -> Cell { @cell_at(@width / 2.0, @height / 2.0) }

// Pans just far enough to show a cell, with a little of what's round it.
pub fn Viewport.bring_into_view(edit self, at: Cell) {
  (shown, place) = (@camera(), vec2(F32(at.x), F32(at.y)))
  nearest = place.max(shown.top_left + 1).min(shown.top_left + shown.size - 1)
  if nearest == place { return }
  share = (nearest - place) / shown.size
  @follow(Motion { x: 0.0, y: 0.0, dx: F64(share.x) * @width, dy: F64(share.y) * @height })
}

pub fn Viewport.follow(edit self, motion: Motion) {
  var moved = @current()
  moved.follow(motion, @across(), @down(), most_zoom)
  @chosen = moved
}

// An upright phone starts close in on the loop, where the wheels are large enough to touch.
fn Viewport.current(self) -> Zoom {
  @chosen else Zoom.new((1.4 * @height / @width).clamp(1.0, 2.2))
}

fn Viewport.place_at(self, x: F64, y: F64) -> Vec2 {
  shown = @current()
  share = vec2(
    F32(zoom.point_at(x, shown.x, shown.scale, @across())),
    F32(zoom.point_at(y, shown.y, shown.scale, @down())),
  )
  whole.top_left + share * whole.size
}

fn Viewport.across(self) -> Extent { Extent.new(@width, @cell_pixels() * whole.size.x) }

fn Viewport.down(self) -> Extent { Extent.new(@height, @cell_pixels() * whole.size.y) }

// The size of a cell when the whole world just fits.
fn Viewport.cell_pixels(self) -> F64 { min(@width / whole.size.x, @height / whole.size.y) }

test "any cell can be brought into view, however far it's zoomed in" {
  var port =
    each(Viewport { width: 920.0, height: 520.0 }, Viewport { width: 390.0, height: 640.0 })
  port.follow(Motion { x: 100.0, y: 100.0, scale: each(1.0, 2.5, 6.0) })
  at = Cell(each(0, 20, 43), each(-1, 8, 19))
  port.bring_into_view(at)
  (first, last) = (port.cell_at(0.0, 0.0), port.cell_at(port.width, port.height))
  expect first.x <= at.x <= last.x and first.y <= at.y <= last.y
}
