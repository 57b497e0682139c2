// What a click or a tap acts on, when something happens before it's let go.
import random
import test_tabs { css }
import ../rules/cell { Cell }
import ../words
import ../work/cave { Cave }
import ../work/sketch { Sketch }
import ./helpers {
  buried, caption, click_in_place, finger, is_filling, middle_of, mouse, paused_cave, phone,
  pixel_of, places, places_at_eight, press_keys, run_to, set_filling,
}
import ./said

with test_tabs

// ## Calling it off

test "Escape calls off a click, and the next one works as usual" {
  set_time_limit(8m)
  tab = paused_cave()
  if each(false, true) { tab.press("f") }
  mouse.put_down(tab, :cell(22, 8))
  tab.press("escape")
  mouse.let_go(tab)
  expect buried(tab) == 0 and not is_filling(tab)
  click_in_place(tab)
  expect buried(tab) == 1
  tab.press("f")
  expect caption(tab) == said.nine_offered
}

// What's offered with Fill in on isn't what's offered with it off, so a switch calls off a press.
test "whatever a press began on, letting go does nothing once it's called off" {
  set_time_limit(8m)
  (tab, pointer) = (paused_cave(), each(mouse, finger))
  for was_filling in [false, true] {
    for interruption in ["escape", "f", "f f", "escape f"] {
      // A gallery's back wheel, the rock between two ends, and open rock.
      for at in [Cell(22, 8), Cell(23, 8), Cell(33, 14)] {
        set_filling(tab, was_filling)
        (x, y) = pixel_of(tab, middle_of(at))
        pointer.put_down(tab, :pixel(x, y))
        press_keys(tab, interruption)
        pointer.move_to(tab, :pixel(x + 2.0, y))
        pointer.let_go(tab)
        expect buried(tab) == 0 and not caption(tab).contains("Tap again")
      }

      set_filling(tab, true)
      mouse.move_to(tab, :cell(22, 8))
      expect caption(tab) == said.nine_offered
    }
  }

  expect places_at_eight(tab) == 211
}

test "letting go of the right button does nothing, even to a stroke that the keys began" {
  set_time_limit(8m)
  tab = paused_cave()
  mouse.move_to(tab, :cell(30, 15))
  press_keys(tab, "shift+d shift+d shift+d")
  tab.right_click(css("canvas"))
  expect caption(tab) == "Carve a gallery for 3 wheels."
  expect places_at_eight(tab) == 211
}

// ## Slipping

test "a click between two ends joins them, though it slips onto a wheel" {
  set_time_limit(8m)
  tab = paused_cave()
  mouse.put_down(tab, :pixel(480, 266))
  mouse.move_to(tab, :pixel(477, 266))
  expect caption(tab) == said.join_offer
  mouse.let_go(tab)
  expect buried(tab) == 0 and places_at_eight(tab) == 212
}

test "a click on a back wheel orders it, though it slips into the rock" {
  set_time_limit(8m)
  tab = paused_cave()
  mouse.put_down(tab, :pixel(475, 266))
  mouse.move_to(tab, :pixel(479, 266))
  expect caption(tab) == said.raclette
  mouse.let_go(tab)
  expect caption(tab) == said.raclette_ordered and buried(tab) == 1
  expect places_at_eight(tab) == 211
}

test "a tap on a back wheel reads it, though it slips into the rock" {
  set_time_limit(8m)
  tab = paused_cave(phone())
  finger.drag(tab, :pixel(209, 301), :pixel(214, 301))
  expect caption(tab) == said.raclette_read and places_at_eight(tab) == 211
}

test "a drag from a back wheel is more than a slip, and joins the ends" {
  set_time_limit(8m)
  tab = paused_cave()
  mouse.drag(tab, :cell(22, 8), :cell(23, 8))
  expect buried(tab) == 0 and places_at_eight(tab) == 212
}

test "a stroke takes in the cells that it crossed while it might still have been a slip" {
  set_time_limit(8m)
  tab = paused_cave()
  mouse.put_down(tab, :cell(30, 13.45))
  mouse.move_to(tab, :cell(30, 13.55))
  mouse.move_to(tab, :cell(34, 14))
  expect caption(tab) == "Carve a gallery for 4 wheels."
}

fn chalk_at(model: Cave, at: Cell) -> List<Cell> {
  Sketch.start(model.planned(), at)?.route() else []
}

fn offer_at(model: Cave, at: Cell, is_on: Bool) -> Text {
  if is_on { words.about_filling(model, at) } else { words.caption(model, at, chalk_at(model, at)) }
}

fn click_model(edit model: Cave, at: Cell, is_on: Bool) {
  if is_on {
    model.mark_or_keep(at)
  } else if model.stock.wheels.has(at) {
    model.order(at)
  } else {
    model.carve(chalk_at(model, at))
  }
}

// Each press is just inside an edge or a corner of its cell, near the galleries' ends, and slips
// over it. The model is clicked in that cell, and knows nothing of slips.
test "wherever a click or a tap slips to, it's captioned and acts as if it had stayed put" {
  set_time_limit(8m)
  (pointer, is_on) = (each(mouse, finger), each(false, true))
  tab = paused_cave()
  set_filling(tab, is_on)
  var rng = random.new(1), model = Cave(), being_read: Cell? = none
  for _ in 0..16 {
    at = Cell(rng.between(21, 24), rng.between(6, 10))
    (across, down) = (F64(rng.between(-1, 1)), F64(rng.between(-1, 1)))
    (x, y) = pixel_of(tab, :cell(F64(at.x) + 0.42 * across, F64(at.y) + 0.42 * down))
    slip = if pointer == finger { 6.0 } else { 2.5 }

    // The second time, the mouse is pressed where it slipped to, without being moved.
    for time in 0..rng.between(1, 2) {
      if time == 0 or pointer == finger {
        pointer.put_down(tab, :pixel(x, y))
      } else {
        tab.pointer_down()
      }

      offered = caption(tab)
      if pointer == mouse { expect offered == offer_at(model, at, is_on) }
      pointer.move_to(tab, :pixel(x + slip * across, y + slip * down))
      expect caption(tab) == offered
      pointer.let_go(tab)

      if pointer == finger and not is_on {
        is_wheel = model.stock.wheels.has(at)
        if not is_wheel or being_read == at { click_model(edit model, at, is_on) }
        being_read = if is_wheel { at } else { none }
        expect caption(tab) == words.caption(model, being_read, [], being_read: being_read)
      } else {
        click_model(edit model, at, is_on)
        expect caption(tab) == offer_at(model, at, is_on)
      }

      expect buried(tab) == model.buried().size
    }
  }

  run_to(tab, "3", "Day 1, 09:00")
  expect places(tab) == model.planned().capacity()
}

// The gallery is lengthened to (22, 7), so each of its wheels rolls one place back.
test "a press stays with the wheel that it began on, and never slips to one that rolls under it" {
  set_time_limit(8m)
  (pointer, row) = (each(mouse, finger), each(8.0, 7.0))
  tab = paused_cave()
  mouse.drag(tab, :cell(22, 8), :cell(22, 7))
  if pointer == finger { finger.click(tab, :cell(22, 8)) }
  pointer.put_down(tab, :cell(22, row))
  run_to(tab, "3", "Day 1, 08:00")
  expect caption(tab).contains(", behind 8 wheels.")
  pointer.let_go(tab)

  mouse.move_to(tab, :cell(22, 8))
  expect caption(tab).ends_with(", behind 7 wheels.") and not caption(tab).contains("ordered")
  mouse.move_to(tab, :cell(22, 7))
  expect caption(tab).contains("ordered") == (row == 8.0)
}
