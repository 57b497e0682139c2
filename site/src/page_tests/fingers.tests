// Reading and ordering wheels on a touch screen.
import random
import test_tabs { BrowserTab, css, wait }
import ../rules/calendar
import ../rules/cell { Cell }
import ../rules/layout
import ../words
import ../work/cave { Cave }
import ./helpers {
  buried, caption, finger, is_caption_whole, is_ringed, look, paused_cave, phone, places,
  running_cave, second_finger,
}
import ./said

with test_tabs

test "on a phone, a pinch carves nothing, a tap tells of its wheel, and the controls fit" {
  set_time_limit(8m)
  (tab, canvas) = (running_cave(phone()), css("canvas"))
  button = tab.bounding_box("Surprise order")
  expect button.x + button.width <= 390.0 and button.y + button.height <= 800.0

  // The view starts with cells of about 17.6 pixels, so this is the wheel at (22, 8).
  middle = tab.bounding_box(canvas).height / 2.0
  finger.click(tab, :pixel(204, middle + 23.0))
  expect caption(tab).ends_with(", behind 8 wheels. Tap again to order.")

  finger.put_down(tab, :pixel(150, middle + 42.0))
  second_finger.put_down(tab, :pixel(250, middle + 42.0))
  finger.move_to(tab, :pixel(80, middle + 42.0))
  second_finger.let_go(tab)
  finger.let_go(tab)
  wait(2s)
  expect places(tab) == 211
}

test "a first tap rings a wheel and reads it, and a second orders it, however much later" {
  set_time_limit(8m)
  tab = paused_cave(phone(each(390, 320)))
  finger.click(tab, :cell(22, 8))
  expect caption(tab) == said.raclette_read and buried(tab) == 0
  expect is_caption_whole(tab)
  look(tab)
  expect is_ringed(tab, 22.0, 8.0) and not is_ringed(tab, 21.0, 8.0)

  wait(20s)
  finger.click(tab, :cell(22, 8))
  expect caption(tab) == said.raclette_ordered and buried(tab) == 1

  // There's nothing left to offer when it's read afresh.
  finger.click(tab, :cell(21, 8))
  finger.click(tab, :cell(22, 8))
  expect caption(tab) == said.raclette_ordered and buried(tab) == 1
}

test "a tap on another wheel or on the sky ends a reading, and a pan doesn't" {
  set_time_limit(8m)
  tab = paused_cave(phone())
  for x in [22.0, 21.0, 20.0, 19.0, 22.0] {
    finger.click(tab, :cell(x, 8))
    expect caption(tab).ends_with("Tap again to order.") and buried(tab) == 0
  }

  finger.click(tab, :cell(22, -4))
  expect caption(tab) == said.invitation
  finger.click(tab, :cell(22, 8))
  expect caption(tab) == said.raclette_read and buried(tab) == 0

  // The pan begins on another wheel, and leaves everything two cells to the right.
  finger.put_down(tab, :cell(18, 8))
  finger.move_to(tab, :cell(20, 8))
  expect caption(tab) == said.raclette_read
  finger.let_go(tab)
  expect caption(tab) == said.raclette_read and buried(tab) == 0
  finger.click(tab, :cell(24, 8))
  expect caption(tab) == said.raclette_ordered and buried(tab) == 1
}

test "Escape leaves a reading as it is" {
  set_time_limit(8m)
  tab = paused_cave(phone())
  finger.click(tab, :cell(22, 8))
  tab.press("escape")
  expect caption(tab) == said.raclette_read
  finger.click(tab, :cell(22, 8))
  expect caption(tab) == said.raclette_ordered and buried(tab) == 1
}

test "a reading goes with its wheel as it rolls, and doesn't pass to the one that takes its place" {
  set_time_limit(8m)
  tab = paused_cave(phone())
  finger.drag(tab, :cell(22, 8), :cell(22, 7))
  finger.click(tab, :cell(22, 8))
  expect caption(tab) == said.raclette_read

  tab.click("1×")
  wait(3s)
  tab.click("Pause")
  look(tab)
  expect is_ringed(tab, 22.0, 7.0) and not is_ringed(tab, 22.0, 8.0)
  expect caption(tab).ends_with(", behind 8 wheels. Tap again to order.")

  if each(false, true) {
    finger.click(tab, :cell(22, 8))
    expect caption(tab).ends_with(", behind 7 wheels. Tap again to order.") and buried(tab) == 0
  } else {
    finger.click(tab, :cell(22, 7))
    expect caption(tab).ends_with(", ordered, buried behind 8 wheels.") and buried(tab) == 1
  }
}

test "a reading lasts while its wheel is carried to the shop, and ends when it's sold" {
  set_time_limit(8m)
  tab = paused_cave(phone())
  var model = Cave()
  (at, wheel) = model.stock.wheels
      .map((place, one) => (place, one))
      .filter(((place, _)) => layout.west < place.x < layout.east)
      .min_by(((_, one)) => one.cheese.due)
    else panic("there are wheels inside the track")
  (x, y, opened) = (F64(at.x), F64(at.y), model.stock.now)
  while model.stock.wheels.any((_, one) => one.id == wheel.id) {
    expect model.stock.now < opened + calendar.day
    model.tick()
  }

  finger.click(tab, :cell(x, y))
  tab.click("1×")
  wait(1s * (model.stock.now - opened) / calendar.ticks_per_second - 1s)
  expect caption(tab) == "{wheel.cheese.kind.label}, ripe, due now. Tap again to order."
  wait(2s)
  look(tab)
  expect caption(tab) == said.invitation and not is_ringed(tab, x, y)
}

type Gesture = tap_wheel | tap_sky | tap_rock | stroke | pan | pinch | interrupted_touch

// A pan or a pinch comes back to where it began, so it's let go on a wheel and the view stays put.
fn make_gesture(tab: BrowserTab, gesture: Gesture, wheel: Cell) {
  (x, y) = (F64(wheel.x), F64(wheel.y))
  match gesture {
    :tap_wheel => finger.click(tab, :cell(x, y))
    :tap_sky => finger.click(tab, :cell(x, -4))
    :tap_rock => finger.click(tab, :cell(x, 19))
    :stroke => finger.drag(tab, :cell(F64(layout.west), y), :cell(x, y))
    :pan => {
      finger.put_down(tab, :cell(x, y))
      finger.move_to(tab, :cell(x + 2.0, y))
      finger.move_to(tab, :cell(x, y))
      finger.let_go(tab)
    }
    :pinch => {
      finger.put_down(tab, :cell(x, y - 1.0))
      second_finger.put_down(tab, :cell(x, y))
      finger.move_to(tab, :cell(x + 0.7, y - 1.0))
      finger.move_to(tab, :cell(x, y - 1.0))
      finger.let_go(tab)
      second_finger.let_go(tab)
    }
    :interrupted_touch => {
      finger.put_down(tab, :cell(x, y))
      tab.cancel_touch()
    }
  }
}

test "whatever a finger does, it orders a wheel just when the tap before read that wheel" {
  set_time_limit(8m)
  tab = paused_cave(phone())
  var rng = random.new(each(0..4)), model = Cave(), being_read: Cell? = none
  for _ in 0..30 {
    wheel = Cell(rng.between(17, 20), 8)
    gesture = if rng.chance(0.4) { :tap_wheel } else { Gesture.all[rng.below(Gesture.all.size)] }
    make_gesture(tab, gesture, wheel)
    if gesture == :tap_wheel and being_read == wheel { model.order(wheel) }
    being_read = match gesture {
      :tap_wheel => wheel
      :tap_sky | :tap_rock | :stroke => none
      :pan | :pinch | :interrupted_touch => being_read
    }

    is_offered = being_read is some(at) and model.stock.shelved_at(at)?.is_ordered == false
    offer = if is_offered { " Tap again to order." } else { "" }
    expect caption(tab) == words.caption(model, being_read, []) + offer
    expect buried(tab) == model.buried().size
  }
}
