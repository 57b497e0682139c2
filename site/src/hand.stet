// What the pointer does. A tap orders a wheel, one pointer on the rock carves it, and anything else
// moves the view. The keys can stand in for it.
import extra/gestures
import ./rules/cell { Cell }
import ./rules/layout
import ./work/sketch { Sketch }
import ./world

var pointers = gestures.Pointers.new()
var drawing: Sketch? = none
var is_keyed = false

pub var hovered: Cell? = none

// The keys have no cursor to show where they point, so that cell is marked.
pub live marked = if @is_keyed { @hovered } else { none }

// What would be carved if the pointer were let go, or clicked, where it is.
pub var route: List<Cell> = []

pub live is_too_long = @drawing?.is_too_long() else false

pub fn press(event: PointerEvent) {
  if event.button != 0 { return }
  take_over_from_keys()
  @pointers.press(event)
  if @pointers.count() > 1 { return forget() }

  at = world.viewport.cell_at(event.x, event.y)
  @drawing = Sketch.start(world.cave.planned(), at)
  point_at(at)
}

pub fn move(event: PointerEvent) {
  take_over_from_keys()
  if @pointers.move(event) is some(motion) and @drawing is none { return world.move_view(motion) }
  at = world.viewport.cell_at(event.x, event.y)
  if at != @hovered { point_at(at) }
}

pub fn lift(event: PointerEvent) {
  // A finger never orders at once, as a mouse does.
  claim if event.touch { world.order never called }

  under = world.cave.wheel_seen_at(world.viewport.cell_at(event.x, event.y))
  if @pointers.lift(event) and under is some(at) {
    world.order(at)
  } else if @drawing is not none {
    world.carve(@route)
  }

  (@drawing, @route) = (none, [])
}

pub fn cancel(event: PointerEvent) {
  @pointers.cancel(event)
  forget()
}

pub fn scroll(event: PointerEvent) {
  event.prevent_default()
  take_over_from_keys()
  world.move_view(gestures.wheel(event, always_zooms: true))
  point_at(world.viewport.cell_at(event.x, event.y))
}

// A finger leaves as soon as it's lifted, and the caption should stay on what it touched.
pub fn leave(event: PointerEvent) {
  if not event.touch { forget() }
}

pub fn forget() { (@drawing, @hovered, @route) = (none, none, []) }

fn point_at(at: Cell) {
  @hovered = at
  if edit @drawing is some(begun) {
    begun.extend(at)
    @route = begun.route()
  } else {
    @route = Sketch.start(world.cave.planned(), at)?.route() else []
  }
}

// ## The keys

pub table Direction | key: Str | across: Int | down: Int {
  north             | "w"      | 0           | -1
  west              | "a"      | -1          | 0
  south             | "s"      | 0           | 1
  east              | "d"      | 1           | 0
}

// Points at the next cell, starting from the middle of the view. A drag goes on until it's clicked
// or rubbed out.
pub fn step(way: Direction, is_drag: Bool = false) {
  if @pointers.count() > 0 { return }
  from = @hovered else world.viewport.middle()
  if is_drag and @drawing is none { @drawing = Sketch.start(world.cave.planned(), from) }

  to = Cell(
    (from.x + way.across).clamp(0, layout.width - 1),
    (from.y + way.down).clamp(layout.chute[0].y, layout.depth - 1),
  )
  @is_keyed = true
  world.bring_into_view(to)
  point_at(to)
}

// Orders the marked wheel, or carves what's chalked.
pub fn click() {
  seen = @marked else return
  if @drawing is none and world.cave.wheel_seen_at(seen) is some(at) {
    world.order(at)
  } else {
    world.carve(@route)
  }

  (@drawing, @route) = (none, [])
}

fn take_over_from_keys() {
  if @is_keyed { forget() }
  @is_keyed = false
}
