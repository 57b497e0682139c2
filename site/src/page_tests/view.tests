// What the pointer points at when the view moves under it.
import random
import test_tabs { BrowserTab, css, wait }
import ./helpers {
  Spot, buried, caption, click_in_place, finger, is_outlined, look, mouse, paused_cave,
  places_at_eight, press_keys, set_filling,
}
import ./said

with test_tabs

test "after the keys move the view, the caption tells of the wheel that a click then orders" {
  set_time_limit(8m)
  tab = paused_cave()
  mouse.move_to(tab, :cell(22, 8))
  press_keys(tab, "+ up")
  expect caption(tab) == "Raclette, ripe in 3 hours, due in 2 days, behind 7 wheels."
  click_in_place(tab)
  expect caption(tab) == "Raclette, ripe in 3 hours, ordered, buried behind 7 wheels."
}

test "after the keys move the view, the caption offers the rock that's come under the mouse" {
  set_time_limit(8m)
  tab = paused_cave()
  mouse.move_to(tab, :cell(22, 8))
  press_keys(tab, "+ left")
  expect caption(tab) == "Lengthen this gallery by 1 wheel."
}

test "after a drag to move the view, the outline and the caption are of the gallery under the mouse" {
  set_time_limit(8m)
  tab = paused_cave()
  tab.press("f")
  mouse.drag(tab, :cell(22, 8), :cell(5, 10))
  expect caption(tab) == "Fill in this gallery of 10 places, and move its 10 wheels."
  look(tab)
  expect is_outlined(tab, 11.0, 10.0) and not is_outlined(tab, 20.0, 8.0)
}

type ViewMove = key | key_after_escape | scroll | drag | resize

// Returns where the mouse is left.
fn make_view_move(tab: BrowserTab, way: ViewMove, edit rng: random.Rng, from: Spot) -> Spot {
  canvas = css("canvas")
  match way {
    :key => tab.press(["+", "-", "left", "right", "up", "down"][rng.below(6)])
    :key_after_escape =>
      press_keys(tab, if rng.chance(0.5) { "escape + -" } else { "w escape + -" })
    :scroll => {
      tab.scroll_by(canvas, 0.0, F64(rng.between(-300, 100)))
      frame = tab.bounding_box(canvas)
      return :pixel(frame.width / 2.0, frame.height / 2.0)
    }
    :resize => {
      tab.resize(rng.between(800, 1000), rng.between(560, 700))
      wait(400ms)
    }
    :drag => {
      to = Spot.pixel(F64(rng.between(100, 700)), F64(rng.between(120, 380)))
      tab.pointer_down()
      press_keys(tab, "f f")  // So it pans even from the rock.
      mouse.move_to(tab, to)
      mouse.let_go(tab)
      return to
    }
  }

  from
}

test "however the view has moved, the caption is the one that the mouse would get by coming there" {
  set_time_limit(8m)
  (tab, is_on) = (paused_cave(), each(false, true))
  var rng = random.new(2), at = Spot.pixel(400, 250), captions = Set<Text>()
  press_keys(tab, "+ +")
  mouse.move_to(tab, at)
  for step in 0..30 {
    at = make_view_move(tab, ViewMove.all[step % ViewMove.all.size], edit rng, at)
    set_filling(tab, is_on)
    shown = caption(tab)
    tab.hover(css(".legend"))
    mouse.move_to(tab, at)
    expect shown == caption(tab)
    captions.add(shown)
  }

  expect captions.size > 3
}

test "once the view has moved something else under a held mouse, letting go does nothing" {
  set_time_limit(8m)
  tab = paused_cave()
  for (is_on, x, keys, shown) in [
    (false, 22.0, "+ up", "Raclette, ripe in 3 hours, due in 2 days, behind 7 wheels."),
    (false, 22.0, "+ left", "Lengthen this gallery by 1 wheel."),
    (false, 23.0, "+ up", "Raclette, ripe in 3 hours, due in 2 days, behind 7 wheels."),
    (false, 23.0, "+ down", said.join_offer),  // These are the next two ends down.
    (true, 22.0, "+ left", said.fill_invitation),
    (true, 22.0, "+ up", said.nine_offered),  // This is the next gallery up.
    (true, 23.0, "+ up", said.nine_offered),
  ] {
    set_filling(tab, is_on)
    mouse.put_down(tab, :cell(x, 8))
    press_keys(tab, keys)
    expect caption(tab) == shown
    mouse.let_go(tab)
    expect caption(tab) == shown and buried(tab) == 0
    tab.press("0")
  }

  mouse.move_to(tab, :cell(22, 8))
  expect caption(tab) == said.nine_offered and places_at_eight(tab) == 211
}

test "a stroke follows the mouse when the view has moved under it" {
  set_time_limit(8m)
  tab = paused_cave()
  mouse.put_down(tab, :cell(30, 15))
  mouse.move_to(tab, :cell(38, 15))
  press_keys(tab, "+ down")
  shown = caption(tab)
  mouse.move_to(tab, :cell(38.05, 15))
  expect shown == caption(tab) and shown != "Carve a gallery for 8 wheels."
}

test "when the view has moved, the keys' cursor still has its cell, and a reading its wheel" {
  set_time_limit(8m)
  (tab, pointer) = (paused_cave(), each(mouse, finger))
  mouse.move_to(tab, :cell(21, 8))
  if pointer == finger { finger.click(tab, :cell(22, 8)) } else { tab.press("d") }
  press_keys(tab, "+ up left")
  expect caption(tab) == if pointer == finger { said.raclette_read } else { said.raclette }
}

test "after Escape the mouse points at nothing, until the view moves" {
  set_time_limit(8m)
  tab = paused_cave()
  mouse.move_to(tab, :cell(22, 8))
  tab.press("escape")
  expect caption(tab) == said.invitation
  press_keys(tab, "+ up")
  expect caption(tab) == "Raclette, ripe in 3 hours, due in 2 days, behind 7 wheels."
  tab.press("0")
  expect caption(tab) == said.raclette
}

test "a mouse that has left the canvas points at nothing, however the view moves" {
  set_time_limit(8m)
  tab = paused_cave()
  mouse.move_to(tab, :cell(22, 8))
  expect caption(tab) == said.raclette
  tab.hover(css(".legend"))
  expect caption(tab) == said.invitation
  press_keys(tab, "+ up")
  expect caption(tab) == said.invitation
}

test "the mouse is still followed when the view has moved, after a notice under it is dismissed" {
  set_time_limit(8m)
  tab = paused_cave()
  press_keys(tab, "b + + +")
  wait(1s)
  button = tab.bounding_box("Dismiss")
  tab.click("Dismiss")
  wait(1s)
  expect caption(tab) != said.invitation
  tab.press("down")
  shown = caption(tab)
  mouse.move_to(tab, :pixel(button.x + button.width / 2.0, button.y + button.height / 2.0))
  expect shown == caption(tab) and shown != said.invitation
}
