// What the pointer does. A tap orders a wheel, one pointer on the rock carves it, and anything else
// moves the view.
import extra/gestures
import ./rules/cell { Cell }
import ./work/sketch { Sketch }
import ./world

var pointers = gestures.Pointers.new()
var drawing: Sketch? = none

pub var hovered: Cell? = none

// What would be carved if the pointer were let go, or clicked, where it is.
pub var route: List<Cell> = []

pub live is_too_long = @drawing?.is_too_long() else false

pub fn press(event: PointerEvent) {
  if event.button != 0 { return }
  @pointers.press(event)
  if @pointers.count() > 1 { return forget() }

  at = world.viewport.cell_at(event.x, event.y)
  @drawing = Sketch.start(world.cave.planned(), at)
  point_at(at)
}

pub fn move(event: PointerEvent) {
  if @pointers.move(event) is some(motion) and @drawing is none { return world.move_view(motion) }
  at = world.viewport.cell_at(event.x, event.y)
  if at != @hovered { point_at(at) }
}

pub fn lift(event: PointerEvent) {
  under = world.cave.wheel_seen_at(world.viewport.cell_at(event.x, event.y))
  if @pointers.lift(event) and under is some(at) {
    world.order(at)
  } else if @drawing is not none {
    world.carve(@route)
  }

  (@drawing, @route) = (none, [])
}

pub fn cancel(event: PointerEvent) {
  @pointers.cancel(event)
  forget()
}

pub fn scroll(event: PointerEvent) {
  event.prevent_default()
  world.move_view(gestures.wheel(event, always_zooms: true))
  point_at(world.viewport.cell_at(event.x, event.y))
}

// A finger leaves as soon as it's lifted, and the caption should stay on what it touched.
pub fn leave(event: PointerEvent) {
  if not event.touch { forget() }
}

pub fn forget() { (@drawing, @hovered, @route) = (none, none, []) }

fn point_at(at: Cell) {
  @hovered = at
  if edit @drawing is some(begun) {
    begun.extend(at)
    @route = begun.route()
  } else {
    @route = Sketch.start(world.cave.planned(), at)?.route() else []
  }
}
