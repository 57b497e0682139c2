// What the pointer does. A click orders a wheel, and so does a second tap. One pointer on the rock
// carves it, and anything else moves the view. While Fill in is on, it only marks galleries and
// moves the view. The keys can stand in for it.
import extra/gestures
import ./rules/cell { Cell }
import ./rules/layout
import ./work/sketch { Sketch }
import ./work/target { Target }
import ./world

type Tool = mouse | finger | keys

// A press that may yet be a click or a tap. `slips` has the cells that it has strayed into since.
data Press { at: Cell, target: Target, slips: List<Cell> = [] }

var pointers = gestures.Pointers.new()
var drawing: Sketch? = none
var tool = Tool.mouse
var hovered: Cell? = none
var tapped: Cell? = none
var pressed: Press? = none

// Where the mouse is over the canvas, in pixels.
var mouse_at: (F64, F64)? = none

pub var is_filling = false

// The cell whose gallery is outlined and captioned while Fill in is on. A finger can't hover, so
// that's where it last tapped.
pub live outlined = if not @is_filling {
  none
} else if @tool == :finger {
  @tapped else @hovered
} else {
  @hovered
}

// The cell whose wheel is ringed and captioned. A finger that's down may be about to pan, so it
// doesn't take that from the wheel that's being read.
pub live ringed = if @is_filling {
  none
} else if @tool != :finger and @is_over_wheel {
  @pointed
} else {
  world.being_read else @pointed
}

live is_over_wheel = @pointed is some(seen) and world.cave.wheel_seen_at(seen) is not none

// A press keeps hold of its wheel, wherever that rolls.
live pointed = if @held is some(:wheel(id)) { world.cave.where_seen(id) } else { @hovered }

// What letting go would act on, as a click or a tap. It's none once the press is called off, or if
// something else is pointed at.
live held = if @pressed is some(begun) and begun.at == @hovered { begun.target } else { none }

// Where the keys point, while they are in use.
pub live cursor = if @tool == :keys { @hovered } else { none }

// What would be carved if the pointer were let go, or clicked, where it is.
pub var route: List<Cell> = []

pub live is_too_long = @drawing?.is_too_long() else false

// There's new rock to carve when a gallery caves in, though the pointer hasn't moved.
task chalk_afresh {
  restart on world.rock_revision

  if edit @drawing is some(begun) { begun.resurvey(world.cave.planned()) }
  if @hovered is some(at) { point_at(at) }
}

// However the view moves, it may bring something else under the mouse.
task follow_view {
  restart on world.viewport

  follow_mouse()
}

// The mouse may come over the canvas without moving, as when a notice goes from under it.
pub fn enter(event: PointerEvent) {
  locate_mouse(event)
  follow_mouse()
}

// Points at what's under the resting mouse, unless the keys have a cursor, which keeps its cell.
fn follow_mouse() {
  if @cursor is none and @mouse_at is some((x, y)) {
    @tool = :mouse
    point_at_pixel(x, y)
  }
}

pub fn leave() {
  // What the keys have begun doesn't depend on where the mouse is.
  claim if old @tool == :keys {
    identical((@hovered, @drawing, @route), old (@hovered, @drawing, @route))
  }

  @mouse_at = none
  if @tool != :keys { forget() }
}

pub fn press(event: PointerEvent) {
  if event.button != 0 { return }

  // A mouse that slipped in its last click points where that began, until it's moved.
  is_unmoved = not event.touch and @mouse_at == (event.x, event.y)
  take_over(event)
  @pointers.press(event)
  if @pointers.count() > 1 { return forget() }

  at = (if is_unmoved { @hovered } else { none }) else world.viewport.cell_at(event.x, event.y)
  point_at(at)
  @pressed = Press { at, target: Target.shown_at(world.cave, at, @route, @is_filling) }
}

pub fn move(event: PointerEvent) {
  take_over(event)
  moved = @pointers.move(event)
  if moved is none and @pointers.count() > 0 {
    at = world.viewport.cell_at(event.x, event.y)
    if edit @pressed is some(begun) and begun.slips.last() != at { begun.slips.push(at) }
    return
  }

  if @pressed.take() is some(begun) { begin_drag(begun) }
  if moved is some(motion) and @drawing is none {
    world.move_view(motion)

    // A finger that pans stays with what it touched, even when the view can go no farther.
    if event.touch { return }
  }

  point_at_pixel(event.x, event.y)
}

// A stroke takes in the cells that the press slipped through, unless that offered a join.
fn begin_drag(begun: Press) {
  @drawing = sketch_at(begun.at) else return
  point_at(begun.at)
  if @drawing?.is_click_to_join() == true { return }
  for at in begun.slips { point_at(at) }
}

pub fn lift(event: PointerEvent) {
  // A finger never orders at once, as a mouse does.
  claim if event.touch { world.order never called }

  // Lifting the pointer marks nothing unless Fill in is on, and does nothing else while it is.
  claim if old @is_filling {
    world.order never called and world.tap never called and world.carve never called
  } else {
    world.mark_or_keep never called
  }

  // It acts on no wheel or gallery but the one that the press began on. Unless there's a stroke, it
  // carves only what was chalked then. So a press that's called off does nothing.
  spec aim = (old @pressed)?.target
  claim before world.order(at) {
    aim is some(:wheel(id)) and (old world.cave).place_of(id) == at
  }

  claim before world.tap(at) {
    aim is some(:wheel(id)) and (old world.cave).place_of(id) == at
  }

  claim before world.mark_or_keep(at) { aim == some(:gallery(at)) }
  claim before world.carve(cells) {
    old @drawing is not none or aim is some(:chalk(chalked)) and chalked == cells
  }

  were_down = @pointers.count()
  is_tap = @pointers.lift(event)

  // The other buttons are heard as they come up, though they began nothing.
  if @pointers.count() == were_down { return }

  chosen = if is_tap { @held } else { none }
  if @is_filling {
    if chosen is some(:gallery(at)) { mark_or_keep(at) }
    if chosen is some(:nothing) { @tapped = @hovered }
  } else if chosen is some(:wheel(id)) and world.cave.place_of(id) is some(at) {
    if event.touch { world.tap(at) } else { order(at) }
  } else if @drawing is not none or chosen == some(:chalk(@route)) {
    carve()
  } else if chosen is not none {
    world.stop_reading()
  }

  (@pressed, @drawing) = (none, none)
  if @hovered is some(at) { point_at(at) }
}

pub fn cancel(event: PointerEvent) {
  @pointers.cancel(event)
  forget()
}

pub fn scroll(event: PointerEvent) {
  event.prevent_default()
  take_over(event)
  world.move_view(gestures.wheel(event, always_zooms: true))
  point_at(world.viewport.cell_at(event.x, event.y))
}

pub fn forget() {
  (@pressed, @drawing, @hovered, @route) = (none, none, none, [])
}

pub fn set_filling(is_on: Bool) {
  (@is_filling, @pressed, @drawing, @tapped) = (is_on, none, none, none)
  if is_on { world.stop_reading() }
  if @hovered is some(at) { point_at(at) }
}

fn mark_or_keep(at: Cell) {
  @tapped = at
  world.mark_or_keep(at)
}

fn order(at: Cell) {
  world.stop_reading()
  world.order(at)
}

fn carve() {
  world.stop_reading()
  world.carve(@route)
}

fn sketch_at(at: Cell) -> Sketch? {
  if @is_filling { none } else { Sketch.start(world.cave.planned(), at) }
}

fn point_at_pixel(x: F64, y: F64) {
  at = world.viewport.cell_at(x, y)
  if at != @hovered { point_at(at) }
}

fn point_at(at: Cell) {
  @hovered = at
  if edit @drawing is some(begun) {
    begun.extend(at)
    @route = begun.route()
  } else {
    @route = sketch_at(at)?.route() else []
  }
}

// ## The keys

pub table Direction | across: Int | down: Int {
  north             | 0           | -1
  west              | -1          | 0
  south             | 0           | 1
  east              | 1           | 0
}

// Points at the next cell, starting from the middle of the view. A drag goes on until it's clicked
// or rubbed out.
pub fn step(way: Direction, is_drag: Bool = false) {
  if @pointers.count() > 0 { return }
  from = @hovered else world.viewport.middle()
  if is_drag and @drawing is none { @drawing = sketch_at(from) }

  to = Cell(
    (from.x + way.across).clamp(0, layout.width - 1),
    (from.y + way.down).clamp(layout.chute[0].y, layout.depth - 1),
  )
  @tool = :keys
  world.bring_into_view(to)
  point_at(to)
}

// Marks the outlined gallery, orders the wheel that the keys point at, or carves what's chalked.
pub fn click() {
  if @outlined is some(at) { return mark_or_keep(at) }
  seen = @cursor else return
  if @drawing is none and world.cave.wheel_seen_at(seen) is some(at) { order(at) } else { carve() }

  (@drawing, @route) = (none, [])
}

fn take_over(event: PointerEvent) {
  if @tool == :keys { forget() }
  @tool = if event.touch { :finger } else { :mouse }
  locate_mouse(event)
}

fn locate_mouse(event: PointerEvent) {
  @mouse_at = if event.touch { none } else { (event.x, event.y) }
}
