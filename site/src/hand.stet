// The hand is whichever of the mouse, a finger and the keys was used last. It points at a cell, and
// may have begun a gesture there. So it's in one of four states:
//
// - Away. It points at nothing, until it's next used.
// - Pointing. The picture and the caption show what a click would do.
// - Pressing. A pointer is down, and letting go would be a click or a tap. If it's dragged instead,
//   it begins a stroke where it can carve, and elsewhere goes back to pointing as it pans the view.
// - Stroking. The chalk follows it, until letting go or the keys' click carves that.
//
// `end_gesture` takes it back to pointing, and `withdraw` takes it away. While Fill in is on, a
// click only marks or keeps a gallery, and there are no strokes.
import extra/gestures
import ./rules/cell { Cell }
import ./rules/layout
import ./work/sketch { Sketch }
import ./work/target { Target }
import ./world

// ## Its state

type Tool = mouse | finger | keys

// `target` is what was shown in the cell where it began. `slips` has the cells that it has strayed
// into since, without going far enough to be a drag.
data Press { at: Cell, target: Target, slips: List<Cell> = [] }

// It has one or the other, or neither. It only has both if the browser never reported the end of a
// stroke, and the pointer was pressed again.
data Gesture { press: Press? = none, stroke: Sketch? = none }

var tool = Tool.mouse
var gesture = Gesture {}

// It's none while the hand is away.
var pointed_at: Cell? = none

// What's chalked on the rock: the stroke, or else what a click would carve.
pub var route: List<Cell> = []

pub var is_filling = false

// The cell of the last click or tap since Fill in was switched on.
var last_fill_click: Cell? = none

// The pointers that are down, and the pixel that the mouse is over. The browser's events alone
// change these, whatever state the hand is in.
var pointers = gestures.Pointers.new()
var mouse_at: (F64, F64)? = none

// The press that letting go would make a click of. It's none if the view has brought another cell
// under the pointer.
live pending_click = if @gesture.press?.at == @pointed_at { @gesture.press } else { none }

// ## What it shows

// The keys have no arrow on the screen to show where they point, so a cursor is drawn there.
pub live cursor = if @tool == :keys { @pointed_at } else { none }

// The cell whose wheel is ringed and captioned, while Fill in is off.
pub live ringed = if @is_filling { none } else { cell_to_ring() }

// The cell whose gallery is outlined and captioned, while Fill in is on. A finger can't hover, so
// that's where it last tapped.
pub live outlined = if not @is_filling {
  none
} else if @tool == :finger {
  @last_fill_click else @pointed_at
} else {
  @pointed_at
}

pub live is_too_long = @gesture.stroke?.is_too_long() else false

fn cell_to_ring() -> Cell? {
  // A press keeps hold of its wheel, wherever that rolls.
  own = if @pending_click?.target is some(:wheel(id)) {
    world.cave.where_seen(id)
  } else {
    @pointed_at
  }

  // The mouse and the keys borrow the ring from a wheel that's being read. A finger doesn't, since
  // it may be about to pan.
  if @tool != :finger and own is some(at) and world.cave.wheel_seen_at(at) is not none {
    return own
  }

  world.being_read else own
}

// ## Changing state

// A stroke goes on to this cell. Otherwise the chalk shows what a click there would carve.
fn point_at(at: Cell) {
  @pointed_at = at
  if edit @gesture.stroke is some(stroke) {
    stroke.extend(at)
    @route = stroke.route()
  } else {
    @route = sketch_at(at)?.route() else []
  }
}

fn sketch_at(at: Cell) -> Sketch? {
  if @is_filling { none } else { Sketch.start(world.cave.planned(), at) }
}

// Drops a press or a stroke, and goes on pointing at the same cell.
fn end_gesture() {
  @gesture = Gesture {}
  if @pointed_at is some(at) { point_at(at) }
}

// Drops a press or a stroke, and points at nothing.
fn withdraw() { (@gesture, @pointed_at, @route) = (Gesture {}, none, []) }

// A gesture was begun for what was offered before the switch, so it's called off.
pub fn set_filling(is_on: Bool) {
  (@is_filling, @last_fill_click) = (is_on, none)
  if is_on { world.stop_reading() }
  end_gesture()
}

pub fn escape() {
  withdraw()
  set_filling(false)
}

// There's new rock to carve when a gallery caves in, though the hand hasn't moved.
task chalk_afresh {
  restart on world.rock_revision

  if edit @gesture.stroke is some(stroke) { stroke.resurvey(world.cave.planned()) }
  if @pointed_at is some(at) { point_at(at) }
}

// ## Acting on the cave

fn press_on(at: Cell) -> Press {
  Press { at, target: Target.shown_at(world.cave, at, @route, @is_filling) }
}

// Does what a click asks for, or carves the stroke. `clicked` is none if there was no click, as at
// the end of a drag. The mouse, fingers and the keys all act on the cave through this.
fn act(clicked: Press?, is_finger: Bool) {
  target: read Target? = clicked?.target
  if @is_filling {
    if clicked is some(begun) { @last_fill_click = begun.at }
    if target is some(:gallery(at)) { world.mark_or_keep(at) }
  } else if target is some(:wheel(id)) and world.cave.place_of(id) is some(at) {
    if is_finger { return world.tap(at) }
    world.stop_reading()
    world.order(at)
  } else if @gesture.stroke is not none or target == some(:chalk(@route)) {
    world.stop_reading()
    world.carve(@route)
  } else if clicked is not none {
    world.stop_reading()
  }
}

// ## The mouse and fingers

pub fn press(event: PointerEvent) {
  if event.button != 0 { return }
  at = cell_shown_for(event)
  take_over(event)
  @pointers.press(event)

  // Two fingers only move the view.
  if @pointers.count() > 1 { return withdraw() }

  point_at(at)
  @gesture.press = press_on(at)
}

// A mouse that hasn't moved means the cell that it's shown pointing at. After a click that slipped,
// that isn't the one under it.
fn cell_shown_for(event: PointerEvent) -> Cell {
  is_resting = @tool == :mouse and not event.touch and @mouse_at == (event.x, event.y)
  if is_resting and @pointed_at is some(at) { at } else { world.viewport.cell_at(event.x, event.y) }
}

pub fn move(event: PointerEvent) {
  take_over(event)
  moved = @pointers.move(event)
  if moved is none and @pointers.count() > 0 {
    at = world.viewport.cell_at(event.x, event.y)
    if edit @gesture.press is some(begun) and begun.slips.last() != at { begun.slips.push(at) }
    return
  }

  if @gesture.press.take() is some(begun) { begin_stroke(begun) }
  if moved is some(motion) and @gesture.stroke is none {
    world.move_view(motion)

    // A finger that pans stays with what it touched, even when the view can go no farther.
    if event.touch { return }
  }

  point_at_pixel(event.x, event.y)
}

// A stroke takes in the cells that the press slipped through, unless that offered a join.
fn begin_stroke(begun: Press) {
  @gesture.stroke = sketch_at(begun.at) else return
  point_at(begun.at)
  if @gesture.stroke?.is_click_to_join() == true { return }
  for at in begun.slips { point_at(at) }
}

pub fn lift(event: PointerEvent) {
  // A finger never orders at once, as a mouse does.
  claim if event.touch { world.order never called }

  // Lifting the pointer marks nothing unless Fill in is on, and does nothing else while it is.
  claim if old @is_filling {
    world.order never called and world.tap never called and world.carve never called
  } else {
    world.mark_or_keep never called
  }

  // It acts on no wheel or gallery but the one that the press began on. Unless there's a stroke, it
  // carves only what was chalked then. So a press that's called off does nothing.
  spec aim = (old @gesture.press)?.target
  claim before world.order(at) {
    aim is some(:wheel(id)) and (old world.cave).place_of(id) == at
  }

  claim before world.tap(at) {
    aim is some(:wheel(id)) and (old world.cave).place_of(id) == at
  }

  claim before world.mark_or_keep(at) { aim == some(:gallery(at)) }
  claim before world.carve(cells) {
    old @gesture.stroke is not none or aim is some(:chalk(chalked)) and chalked == cells
  }

  were_down = @pointers.count()
  is_click = @pointers.lift(event)

  // The other buttons are heard as they come up, though they began nothing.
  if @pointers.count() == were_down { return }

  act(if is_click { @pending_click } else { none }, event.touch)
  end_gesture()
}

pub fn cancel(event: PointerEvent) {
  @pointers.cancel(event)
  withdraw()
}

pub fn scroll(event: PointerEvent) {
  event.prevent_default()
  take_over(event)
  world.move_view(gestures.wheel(event, always_zooms: true))
  point_at(world.viewport.cell_at(event.x, event.y))
}

// The mouse may come over the canvas without moving, as when a notice goes from under it.
pub fn enter(event: PointerEvent) {
  locate_mouse(event)
  follow_mouse()
}

pub fn leave() {
  // What the keys have begun doesn't depend on where the mouse is.
  claim if old @tool == :keys {
    identical((@pointed_at, @gesture, @route), old (@pointed_at, @gesture, @route))
  }

  @mouse_at = none
  if @tool != :keys { withdraw() }
}

// However the view moves, it may bring something else under the mouse.
task follow_view {
  restart on world.viewport

  follow_mouse()
}

// Points at what's under the resting mouse, unless the keys have a cursor, which keeps its cell.
fn follow_mouse() {
  if @cursor is none and @mouse_at is some((x, y)) {
    @tool = :mouse
    point_at_pixel(x, y)
  }
}

// This pointer becomes the hand. It doesn't go on with what the keys began.
fn take_over(event: PointerEvent) {
  if @tool == :keys { withdraw() }
  @tool = if event.touch { :finger } else { :mouse }
  locate_mouse(event)
}

fn locate_mouse(event: PointerEvent) {
  @mouse_at = if event.touch { none } else { (event.x, event.y) }
}

fn point_at_pixel(x: F64, y: F64) {
  at = world.viewport.cell_at(x, y)
  if at != @pointed_at { point_at(at) }
}

// ## The keys

pub table Direction | across: Int | down: Int {
  north             | 0           | -1
  west              | -1          | 0
  south             | 0           | 1
  east              | 1           | 0
}

// Moves the cursor to the next cell, starting from the middle of the view if the hand is away. A
// drag begins a stroke. The keys can't take over from a pointer that's down.
pub fn step(way: Direction, is_drag: Bool = false) {
  if @pointers.count() > 0 { return }
  from = @pointed_at else world.viewport.middle()
  if is_drag and @gesture.stroke is none { @gesture.stroke = sketch_at(from) }

  to = Cell(
    (from.x + way.across).clamp(0, layout.width - 1),
    (from.y + way.down).clamp(layout.chute[0].y, layout.depth - 1),
  )
  @tool = :keys
  world.bring_into_view(to)
  point_at(to)
}

// Clicks at the cursor, or carves the keys' stroke. With Fill in on, it clicks the outlined
// gallery, whoever pointed at that.
pub fn click() {
  at = (if @is_filling { @outlined } else { @cursor }) else return
  act(if @gesture.stroke is none { press_on(at) } else { none }, is_finger: false)

  // This isn't `end_gesture`, because a pointer that's down keeps its press, and the keys chalk
  // nothing more until the cursor moves.
  (@gesture.stroke, @route) = (none, [])
}
