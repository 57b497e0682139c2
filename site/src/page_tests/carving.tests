// Carving and joining galleries with the pointer.
import test_tabs { BrowserTab, css, wait }
import ../rules/cell { Cell }
import ./helpers {
  brightness, caption, color, finger, is_teal, look, middle_of, mouse, places, press_keys,
  running_cave,
}
import ./said

with test_tabs

test "a drag is chalked on the rock, and then a drill hollows it out" {
  set_time_limit(8m)
  tab = running_cave()
  look(tab)
  rock = brightness(color(tab, 37.0, 15.0))
  mouse.put_down(tab, :cell(30, 15))
  mouse.move_to(tab, :cell(38, 15))
  look(tab)
  expect brightness(color(tab, 37.0, 15.0)) > rock + 90
  expect caption(tab) == "Carve a gallery for 8 wheels."

  mouse.let_go(tab)
  wait(600ms)
  look(tab)

  // Three cells are done, so the drill's hub is on its way to the fourth.
  expect places(tab) == 214
  expect [33.1, 33.3, 33.5, 33.7, 33.9].any(x => is_teal(color(tab, x, 15.0)))
  wait(2s)
  look(tab)
  expect brightness(color(tab, 37.0, 15.0)) < rock - 40
  expect places(tab) == 219
}

test "a stroke that's too long stops at 16 cells, and the caption says why" {
  set_time_limit(8m)
  (tab, why) = (running_cave(), "That's the longest that a dead end can be.")
  mouse.put_down(tab, :cell(30, 14))
  mouse.move_to(tab, :cell(38, 14))
  expect caption(tab) == "Carve a gallery for 8 wheels."
  mouse.move_to(tab, :cell(38, 16))
  mouse.move_to(tab, :cell(30, 16))
  expect caption(tab) == "Carve a gallery for 16 wheels. {why}"

  mouse.let_go(tab)
  wait(7s)
  expect places(tab) == 227
  expect not caption(tab).contains(why)

  mouse.put_down(tab, :cell(32, 16))
  mouse.move_to(tab, :cell(32, 18))
  expect caption(tab) == "This gallery has 16 places. {why}"
}

test "Escape rubs out a stroke" {
  set_time_limit(8m)
  tab = running_cave()
  mouse.put_down(tab, :cell(38, 15))
  tab.press("escape")
  mouse.let_go(tab)
  wait(2s)
  expect places(tab) == 211
}

test "scrolling zooms in, and a click there joins the two ends that it's between" {
  set_time_limit(8m)
  (tab, canvas) = (running_cave(), css("canvas"))
  for _ in 0..8 { tab.scroll_by(canvas, 0.0, -200.0) }

  // The wheel turns over the middle of the canvas, and everything is now six times as far from it.
  (wall, wheel, row) = (21.5 - 1.5 * 6.0, 21.5 + 1.5 * 6.0, 6.75 - 0.75 * 6.0)
  look(tab)
  expect color(tab, wheel, row).g > color(tab, wheel, row).r
  expect color(tab, wall, row).r < 170
  mouse.click(tab, :cell(wall, row))
  wait(2s)
  look(tab)
  expect color(tab, wall, row).r > 200
}

// ## Ends that meet at a corner

// Its two new galleries end at (34, 14) and (35, 15).
fn cave_with_corner() -> BrowserTab {
  tab = running_cave()
  mouse.drag(tab, :cell(30, 14), :cell(34, 14))
  mouse.drag(tab, :cell(30, 15), :cell(35, 15))
  wait(4s)
  expect places(tab) == 220
  tab
}

// Only a dead end can be lengthened.
fn is_dead_end(tab: BrowserTab, at: Cell) -> Bool {
  mouse.move_to(tab, middle_of(at.shifted(1, 0)))
  caption(tab) == "Lengthen this gallery by 1 wheel."
}

type WayToClick = click | key | tap | slipping_tap

test "a click, C or a tap between two ends that meet at a corner joins them" {
  set_time_limit(8m)
  tab = cave_with_corner()
  mouse.move_to(tab, :cell(35, 14))
  expect caption(tab) == said.join_offer
  match WayToClick.all[each(0..WayToClick.all.size)] {
    :click => mouse.click(tab, :cell(35, 14))
    :key => press_keys(tab, "w s c")
    :tap => finger.click(tab, :cell(35, 14))
    :slipping_tap => finger.drag(tab, :cell(35.4, 14), :cell(35.6, 14))
  }

  wait(2s)
  expect places(tab) == 221
  expect not is_dead_end(tab, Cell(35, 14)) and not is_dead_end(tab, Cell(35, 15))
}

test "a drag from one end into the corner only lengthens it" {
  set_time_limit(8m)
  tab = cave_with_corner()
  mouse.drag(tab, :cell(34, 14), :cell(35, 14))
  wait(2s)
  expect places(tab) == 221
  expect is_dead_end(tab, Cell(35, 14)) and is_dead_end(tab, Cell(35, 15))
}
