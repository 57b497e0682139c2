import random
import test_tabs { BrowserTab, TestColor, becomes_true, css, open_blank_tab, open_tab, wait }
import ./page_tests/helpers {
  Spot, brightness, buried, caption, click_in_place, color, expect_notices_in_the_clear, finger,
  has_shuttle, hold_key, is_caption_whole, is_filling, is_outlined, is_plain_rock, is_red,
  is_ringed, is_teal, look, middle_of, mouse, paused_cave, phone, pixel_of, places, places_at_eight,
  press_keys, race_until, run_to, running_cave, second_finger, set_filling, sold, stage_shown,
  wheels,
}
import ./page_tests/said
import ./panel
import ./rules/calendar
import ./rules/cell { Cell }
import ./rules/layout
import ./words
import ./work/cave { Cave }
import ./work/sketch { Sketch }

with test_tabs

test "the first screen has a sky, a village, and a track and galleries in the rock" {
  set_time_limit(8m)
  tab = running_cave()
  look(tab)
  (sky, meadow, rock) = (color(tab, 17.0, -5.8), color(tab, 15.0, -0.7), color(tab, 35.0, 15.0))
  expect sky.b > sky.r and sky.b > 120
  expect meadow.g > meadow.b + 30
  expect is_red(color(tab, 5.0, -3.33))                               // The dairy's roof.
  expect color(tab, 37.45, -2.5).r > color(tab, 37.45, -2.5).b + 150  // The shop's sign.
  expect color(tab, 17.2, -1.06).r > color(tab, 17.2, -1.06).g        // A cow.
  expect brightness(color(tab, 17.0, 17.0)) < brightness(rock)
  expect brightness(color(tab, 30.64, 8.3)) + 40 < brightness(color(tab, 30.64, 8.8))  // A doorway.
  expect brightness(color(tab, 22.0, 16.21)) > brightness(color(tab, 22.0, 16.0)) + 60
}

test "night falls, and the dairy's windows light up" {
  set_time_limit(8m)
  tab = running_cave()
  tab.click("8×")
  wait(10s)
  look(tab)
  expect brightness(color(tab, 17.0, -5.8)) < 180
  expect color(tab, 6.1, -1.15).r > 230

  // The cave dims too, except where the wheels light it.
  (near, far) = (color(tab, 18.0, 7.0), color(tab, 39.0, 16.0))
  expect brightness(far) < 130 and near.r > far.r + 40
}

test "the page says so if there's no GPU" {
  tab = open_tab("/")
  wait(100ms)
  expect tab.is_visible("This page needs WebGPU.")
}

test "each wheel is drawn in its place, pale when it's young, and colored and sealed when it's ripe" {
  set_time_limit(8m)
  (tab, opening) = (running_cave(), Cave())
  look(tab)
  now = opening.stock.now
  for at in opening.tunnels().lanes.flat_map(lane => lane.cells) {
    (x, y) = (F64(at.x), F64(at.y))
    rind = color(tab, x - 0.2, y - 0.1)
    expect (rind.r > 125) == opening.stock.wheels.has(at)
    one = opening.stock.shelved_at(at) else continue
    seal = color(tab, x, y)
    expect (seal.g > seal.r) == one.is_ripe(now)
    if (now - one.made) * 4 < one.ripe_at() - one.made { expect rind.b > 130 }
    if one.is_ripe(now) {
      expect rind.b < 120 and (rind.g * 2 < rind.r) == (one.kind == :mimolette)
    }
  }
}

test "the shuttles leave their bays for the morning's work" {
  set_time_limit(8m)
  tab = running_cave()
  look(tab)
  expect has_shuttle(tab, 27.0, 1.0)
  wait(25s)
  look(tab)
  expect not has_shuttle(tab, 27.0, 1.0)

  // Wherever they've got to, some are on the rails along the top or down the west shaft.
  steps = List.filled_by(40, step => F64(step) * 0.35)
  expect steps.any(
    step => has_shuttle(tab, 13.0, 2.0 + step) or is_teal(color(tab, 14.0 + step, 2.41))
  )
}

test "a drag is chalked on the rock, and then a drill hollows it out" {
  set_time_limit(8m)
  tab = running_cave()
  look(tab)
  rock = brightness(color(tab, 37.0, 15.0))
  mouse.put_down(tab, :cell(30, 15))
  mouse.move_to(tab, :cell(38, 15))
  look(tab)
  expect brightness(color(tab, 37.0, 15.0)) > rock + 90
  expect caption(tab) == "Carve a gallery for 8 wheels."

  mouse.let_go(tab)
  wait(600ms)
  look(tab)

  // Three cells are done, so the drill's hub is on its way to the fourth.
  expect places(tab) == 214
  expect [33.1, 33.3, 33.5, 33.7, 33.9].any(x => is_teal(color(tab, x, 15.0)))
  wait(2s)
  look(tab)
  expect brightness(color(tab, 37.0, 15.0)) < rock - 40
  expect places(tab) == 219
}

test "a stroke that's too long stops at 16 cells, and the caption says why" {
  set_time_limit(8m)
  (tab, why) = (running_cave(), "That's the longest that a dead end can be.")
  mouse.put_down(tab, :cell(30, 14))
  mouse.move_to(tab, :cell(38, 14))
  expect caption(tab) == "Carve a gallery for 8 wheels."
  mouse.move_to(tab, :cell(38, 16))
  mouse.move_to(tab, :cell(30, 16))
  expect caption(tab) == "Carve a gallery for 16 wheels. {why}"

  mouse.let_go(tab)
  wait(7s)
  expect places(tab) == 227
  expect not caption(tab).contains(why)

  mouse.put_down(tab, :cell(32, 16))
  mouse.move_to(tab, :cell(32, 18))
  expect caption(tab) == "This gallery has 16 places. {why}"
}

test "scrolling zooms in, and a click there joins the two ends that it's between" {
  set_time_limit(8m)
  (tab, canvas) = (running_cave(), css("canvas"))
  for _ in 0..8 { tab.scroll_by(canvas, 0.0, -200.0) }

  // The wheel turns over the middle of the canvas, and everything is now six times as far from it.
  (wall, wheel, row) = (21.5 - 1.5 * 6.0, 21.5 + 1.5 * 6.0, 6.75 - 0.75 * 6.0)
  look(tab)
  expect color(tab, wheel, row).g > color(tab, wheel, row).r
  expect color(tab, wall, row).r < 170
  mouse.click(tab, :cell(wall, row))
  wait(2s)
  look(tab)
  expect color(tab, wall, row).r > 200
}

test "a click on the cheese at the back ties a ribbon on it, rings it in blue and calls the van" {
  set_time_limit(8m)
  tab = running_cave()
  look(tab)
  expect not is_red(color(tab, 41.4, -0.95))
  mouse.move_to(tab, :cell(3, 3))
  expect caption(tab) == "Comté, ripe, due in 6 hours, behind 10 wheels."
  mouse.click(tab, :cell(3, 3))
  expect caption(tab) == "Comté, ripe, ordered, buried behind 10 wheels."
  expect buried(tab) == 1
  mouse.move_to(tab, :cell(20, -4))
  wait(3s)
  look(tab)
  expect is_red(color(tab, 3.0, 3.0))
  expect color(tab, 3.0, 3.38).b > color(tab, 4.0, 3.38).b + 60
  expect is_red(color(tab, 41.4, -0.95))
}

test "the panel gives the time, the counts and the kinds of cheese" {
  tab = open_tab("/")
  expect tab.texts(css(".clock")) == ["Day 1, 07:00 · working hours"]
  expect tab.texts(css("dt")) == ["wheels", "places", "buried", "sold"]
  expect tab.texts(css("dd")) == ["{Cave().stock.wheels.size}", "211", "0", "0"]
  expect tab.texts(css(".legend li")) == [
    "Reblochon 2 days",
    "Gouda 3 days",
    "Raclette 4 days",
    "Mimolette 6 days",
    "Comté 8 days",
    "ripe",
    "buried",
    "waiting",
    "closed",
    "Keys: W A S D point, Shift drags, C clicks",
  ]
  expect caption(tab).starts_with("Drag in the rock to carve.")
}

test "surprise orders can be called until no ripe wheel is left" {
  tab = open_tab("/")
  tab.click("Surprise order")
  expect tab.is_visible(said.first_order)
  expect buried(tab) == 3
  for _ in 0..40 { tab.press("o") }
  expect tab.screen().contains("Every ripe wheel is spoken for.")
}

test "the clock pauses and races, and the cave outlasts the loss of the GPU" {
  set_time_limit(8m)
  tab = running_cave()
  look(tab)
  tab.click("Pause")
  wait(10s)
  expect tab.texts(css(".clock")) == ["Day 1, 07:00 · working hours"]
  tab.press("8")
  wait(5s)
  tab.press("p")
  expect sold(tab) != 0

  tab.lose_gpu()
  wait(10s)
  look(tab)
  expect tab.texts(css(".clock")) == ["Day 1, 15:00 · working hours"]
  expect is_red(color(tab, 5.0, -3.33))
}

test "on a phone, a pinch carves nothing, a tap tells of its wheel, and the controls fit" {
  set_time_limit(8m)
  (tab, canvas) = (running_cave(phone()), css("canvas"))
  button = tab.bounding_box("Surprise order")
  expect button.x + button.width <= 390.0 and button.y + button.height <= 800.0

  // The view starts with cells of about 17.6 pixels, so this is the wheel at (22, 8).
  middle = tab.bounding_box(canvas).height / 2.0
  finger.click(tab, :pixel(204, middle + 23.0))
  expect caption(tab).ends_with(", behind 8 wheels. Tap again to order.")

  finger.put_down(tab, :pixel(150, middle + 42.0))
  second_finger.put_down(tab, :pixel(250, middle + 42.0))
  finger.move_to(tab, :pixel(80, middle + 42.0))
  second_finger.let_go(tab)
  finger.let_go(tab)
  wait(2s)
  expect places(tab) == 211
}

// The first caption is the longest, and a reading's can be as long.
test "all of the caption shows, at any width" {
  set_time_limit(8m)
  tab = open_blank_tab()
  if each(true, false) { tab.add_touch_screen() }
  tab.visit("/")
  for width in 320..=1450 by 15 {
    tab.resize(width, 700)
    expect is_caption_whole(tab)
  }
}

test "a notice shows whole, and covers neither the title, the clock nor the counts" {
  set_time_limit(8m)
  tab = open_blank_tab()
  tab.resize(each(320, 390, 600, 720, 800, 1280), 800)
  tab.visit("/")
  tab.click("Surprise order")
  wait(1s)
  expect tab.is_visible(said.first_order)
  expect_notices_in_the_clear(tab)
}

// Three is the most that show at once. The lower window is a phone on its side.
test "so do three notices, at any width" {
  set_time_limit(8m)
  (tab, height) = (open_blank_tab(), each(800, 360))
  tab.visit("/")
  for _ in 0..3 { tab.press("o") }
  wait(1s)
  expect tab.count(css(".toast")) == 3
  for width in 320..=1400 by 8 {
    tab.resize(width, height)
    expect_notices_in_the_clear(tab)
  }
}

test "Escape rubs out a stroke" {
  set_time_limit(8m)
  tab = running_cave()
  mouse.put_down(tab, :cell(38, 15))
  tab.press("escape")
  mouse.let_go(tab)
  wait(2s)
  expect places(tab) == 211
}

test "an ordered wheel is ringed under the pointer, and ends up on the van" {
  set_time_limit(8m)
  tab = running_cave()
  mouse.click(tab, :cell(3, 3))  // This one keeps the van waiting.
  mouse.click(tab, :cell(29, 8))
  look(tab)
  expect color(tab, 29.0, 8.47).b > 180
  expect not is_red(color(tab, 41.4, -1.6))
  wait(20s)
  look(tab)
  expect is_red(color(tab, 41.4, -1.6))
}

// ## With a finger

test "a first tap rings a wheel and reads it, and a second orders it, however much later" {
  set_time_limit(8m)
  tab = paused_cave(phone(each(390, 320)))
  finger.click(tab, :cell(22, 8))
  expect caption(tab) == said.raclette_read and buried(tab) == 0
  expect is_caption_whole(tab)
  look(tab)
  expect is_ringed(tab, 22.0, 8.0) and not is_ringed(tab, 21.0, 8.0)

  wait(20s)
  finger.click(tab, :cell(22, 8))
  expect caption(tab) == said.raclette_ordered and buried(tab) == 1

  // There's nothing left to offer when it's read afresh.
  finger.click(tab, :cell(21, 8))
  finger.click(tab, :cell(22, 8))
  expect caption(tab) == said.raclette_ordered and buried(tab) == 1
}

test "a tap on another wheel or on the sky ends a reading, and a pan doesn't" {
  set_time_limit(8m)
  tab = paused_cave(phone())
  for x in [22.0, 21.0, 20.0, 19.0, 22.0] {
    finger.click(tab, :cell(x, 8))
    expect caption(tab).ends_with("Tap again to order.") and buried(tab) == 0
  }

  finger.click(tab, :cell(22, -4))
  expect caption(tab) == said.invitation
  finger.click(tab, :cell(22, 8))
  expect caption(tab) == said.raclette_read and buried(tab) == 0

  // The pan begins on another wheel, and leaves everything two cells to the right.
  finger.put_down(tab, :cell(18, 8))
  finger.move_to(tab, :cell(20, 8))
  expect caption(tab) == said.raclette_read
  finger.let_go(tab)
  expect caption(tab) == said.raclette_read and buried(tab) == 0
  finger.click(tab, :cell(24, 8))
  expect caption(tab) == said.raclette_ordered and buried(tab) == 1
}

test "a reading goes with its wheel as it rolls, and doesn't pass to the one that takes its place" {
  set_time_limit(8m)
  tab = paused_cave(phone())
  finger.drag(tab, :cell(22, 8), :cell(22, 7))
  finger.click(tab, :cell(22, 8))
  expect caption(tab) == said.raclette_read

  tab.click("1×")
  wait(3s)
  tab.click("Pause")
  look(tab)
  expect is_ringed(tab, 22.0, 7.0) and not is_ringed(tab, 22.0, 8.0)
  expect caption(tab).ends_with(", behind 8 wheels. Tap again to order.")

  if each(false, true) {
    finger.click(tab, :cell(22, 8))
    expect caption(tab).ends_with(", behind 7 wheels. Tap again to order.") and buried(tab) == 0
  } else {
    finger.click(tab, :cell(22, 7))
    expect caption(tab).ends_with(", ordered, buried behind 8 wheels.") and buried(tab) == 1
  }
}

test "a reading lasts while its wheel is carried to the shop, and ends when it's sold" {
  set_time_limit(8m)
  tab = paused_cave(phone())
  var model = Cave()
  (at, wheel) = model.stock.wheels
      .map((place, one) => (place, one))
      .filter(((place, _)) => layout.west < place.x < layout.east)
      .min_by(((_, one)) => one.cheese.due)
    else panic("there are wheels inside the track")
  (x, y, opened) = (F64(at.x), F64(at.y), model.stock.now)
  while model.stock.wheels.any((_, one) => one.id == wheel.id) {
    expect model.stock.now < opened + calendar.day
    model.tick()
  }

  finger.click(tab, :cell(x, y))
  tab.click("1×")
  wait(1s * (model.stock.now - opened) / calendar.ticks_per_second - 1s)
  expect caption(tab) == "{wheel.cheese.kind.label}, ripe, due now. Tap again to order."
  wait(2s)
  look(tab)
  expect caption(tab) == said.invitation and not is_ringed(tab, x, y)
}

type Gesture = tap_wheel | tap_sky | tap_rock | stroke | pan | pinch | interrupted_touch

// A pan or a pinch comes back to where it began, so it's let go on a wheel and the view stays put.
fn make_gesture(tab: BrowserTab, gesture: Gesture, wheel: Cell) {
  (x, y) = (F64(wheel.x), F64(wheel.y))
  match gesture {
    :tap_wheel => finger.click(tab, :cell(x, y))
    :tap_sky => finger.click(tab, :cell(x, -4))
    :tap_rock => finger.click(tab, :cell(x, 19))
    :stroke => finger.drag(tab, :cell(F64(layout.west), y), :cell(x, y))
    :pan => {
      finger.put_down(tab, :cell(x, y))
      finger.move_to(tab, :cell(x + 2.0, y))
      finger.move_to(tab, :cell(x, y))
      finger.let_go(tab)
    }
    :pinch => {
      finger.put_down(tab, :cell(x, y - 1.0))
      second_finger.put_down(tab, :cell(x, y))
      finger.move_to(tab, :cell(x + 0.7, y - 1.0))
      finger.move_to(tab, :cell(x, y - 1.0))
      finger.let_go(tab)
      second_finger.let_go(tab)
    }
    :interrupted_touch => {
      finger.put_down(tab, :cell(x, y))
      tab.cancel_touch()
    }
  }
}

test "whatever a finger does, it orders a wheel just when the tap before read that wheel" {
  set_time_limit(8m)
  tab = paused_cave(phone())
  var rng = random.new(each(0..4)), model = Cave(), being_read: Cell? = none
  for _ in 0..30 {
    wheel = Cell(rng.between(17, 20), 8)
    gesture = if rng.chance(0.4) { :tap_wheel } else { Gesture.all[rng.below(Gesture.all.size)] }
    make_gesture(tab, gesture, wheel)
    if gesture == :tap_wheel and being_read == wheel { model.order(wheel) }
    being_read = match gesture {
      :tap_wheel => wheel
      :tap_sky | :tap_rock | :stroke => none
      :pan | :pinch | :interrupted_touch => being_read
    }

    is_offered = being_read is some(at) and model.stock.shelved_at(at)?.is_ordered == false
    offer = if is_offered { " Tap again to order." } else { "" }
    expect caption(tab) == words.caption(model, being_read, []) + offer
    expect buried(tab) == model.buried().size
  }
}

// ## With no pointer

test "the keys alone can read a wheel's dates, order it, join two ends and carve" {
  set_time_limit(8m)
  tab = running_cave()

  // They start from the middle of the view, at (22, 7).
  press_keys(tab, "s")
  expect caption(tab).ends_with(", behind 8 wheels.")
  press_keys(tab, "c")
  expect caption(tab).ends_with("ordered, buried behind 8 wheels.")

  press_keys(tab, "d")
  expect caption(tab).starts_with("Join these ends")
  press_keys(tab, "c d d d d d d d s s s s s s s")
  look(tab)
  expect brightness(color(tab, 30.0, 15.0)) > brightness(color(tab, 30.0, 13.0)) + 200  // The mark.
  press_keys(tab, "shift+d shift+d shift+d shift+s")
  expect caption(tab) == "Carve a gallery for 4 wheels."
  press_keys(tab, "c")
  wait(3s)
  expect places(tab) == 216
}

table Step | across: Int | down: Int {
  w        | 0           | -1
  a        | -1          | 0
  s        | 0           | 1
  d        | 1           | 0
}

test "wherever the keys point or drag, the caption offers what it does to the pointer" {
  set_time_limit(8m)
  (tab, opening) = (paused_cave(), Cave())
  var rng = random.new(1)
  for _ in 0..20 {
    start = Cell(rng.between(4, 39), rng.between(6, 15))
    steps = List.filled_by(4, _ => Step.all[rng.below(Step.all.size)])

    // A drag that began on a gallery would pan the view.
    is_drag = opening.tunnels().is_uncut(start) and rng.chance(0.7)
    if is_drag {
      mouse.put_down(tab, middle_of(start))
    } else {
      mouse.move_to(tab, middle_of(start))
    }

    var at = start
    for step in steps {
      at = at.shifted(step.across, step.down)
      mouse.move_to(tab, middle_of(at))
    }

    by_pointer = caption(tab)
    tab.press("escape")
    if is_drag { mouse.let_go(tab) }

    mouse.move_to(tab, middle_of(start))
    for step in steps {
      tab.press(if is_drag { "shift+{step.name}" } else { "{step.name}" })
    }

    expect caption(tab) == by_pointer
    tab.press("escape")
  }
}

test "moving the mouse rubs out a stroke that the keys began" {
  tab = open_tab("/")
  press_keys(tab, "shift+a shift+a")
  expect not caption(tab).starts_with("Drag in the rock")
  mouse.move_to(tab, :pixel(300, 5))
  expect caption(tab).starts_with("Drag in the rock")
}

// ## Ends that meet at a corner

// Its two new galleries end at (34, 14) and (35, 15).
fn cave_with_corner() -> BrowserTab {
  tab = running_cave()
  mouse.drag(tab, :cell(30, 14), :cell(34, 14))
  mouse.drag(tab, :cell(30, 15), :cell(35, 15))
  wait(4s)
  expect places(tab) == 220
  tab
}

// Only a dead end can be lengthened.
fn is_dead_end(tab: BrowserTab, at: Cell) -> Bool {
  mouse.move_to(tab, middle_of(at.shifted(1, 0)))
  caption(tab) == "Lengthen this gallery by 1 wheel."
}

type WayToClick = click | key | tap | slipping_tap

test "a click, C or a tap between two ends that meet at a corner joins them" {
  set_time_limit(8m)
  tab = cave_with_corner()
  mouse.move_to(tab, :cell(35, 14))
  expect caption(tab) == said.join_offer
  match WayToClick.all[each(0..WayToClick.all.size)] {
    :click => mouse.click(tab, :cell(35, 14))
    :key => press_keys(tab, "w s c")
    :tap => finger.click(tab, :cell(35, 14))
    :slipping_tap => finger.drag(tab, :cell(35.4, 14), :cell(35.6, 14))
  }

  wait(2s)
  expect places(tab) == 221
  expect not is_dead_end(tab, Cell(35, 14)) and not is_dead_end(tab, Cell(35, 15))
}

test "a drag from one end into the corner only lengthens it" {
  set_time_limit(8m)
  tab = cave_with_corner()
  mouse.drag(tab, :cell(34, 14), :cell(35, 14))
  wait(2s)
  expect places(tab) == 221
  expect is_dead_end(tab, Cell(35, 14)) and is_dead_end(tab, Cell(35, 15))
}

// ## Filling in

test "a click marks a gallery or keeps it, and the caption says how many wheels it's waiting for" {
  set_time_limit(8m)
  tab = paused_cave()
  tab.click("Fill in")
  expect caption(tab) == said.fill_invitation and is_filling(tab)
  mouse.move_to(tab, :cell(22, 8))
  expect caption(tab) == said.nine_offered
  mouse.click(tab, :cell(22, 8))
  expect caption(tab) == said.waiting_for("5 more wheels")
  expect places(tab) == 211 and buried(tab) == 0
  mouse.click(tab, :cell(14, 12))
  expect caption(tab) == said.waiting_for("10 more wheels")
  mouse.click(tab, :cell(22, 8))
  expect caption(tab) == said.nine_offered
  mouse.move_to(tab, :cell(14, 12))
  expect caption(tab) == said.waiting_for("1 more wheel")

  // Nothing was ordered.
  mouse.move_to(tab, :cell(22, 8))
  tab.press("f")
  expect caption(tab) == said.raclette

  // The twelve galleries that leave 102 places.
  tab.press("f")
  for row in 0..7 { mouse.click(tab, :cell(12, F64(4 + 2 * row))) }
  for row in 0..4 { mouse.click(tab, :cell(14, F64(4 + 2 * row))) }
  mouse.move_to(tab, :cell(14, 14))
  expect caption(tab) == "At least 100 places must stay."
  mouse.click(tab, :cell(14, 14))
  expect caption(tab) == "At least 100 places must stay."
}

test "Fill in rubs out a stroke, and the pointer and the keys carve nothing until it's off again" {
  set_time_limit(8m)
  tab = running_cave()
  mouse.put_down(tab, :cell(30, 15))
  mouse.move_to(tab, :cell(38, 15))
  tab.press("f")
  expect caption(tab) == said.fill_invitation
  mouse.let_go(tab)
  mouse.drag(tab, :cell(30, 15), :cell(38, 15))
  mouse.click(tab, :cell(38, 15))
  press_keys(tab, "shift+a shift+a c")
  wait(2s)
  expect places(tab) == 211 and caption(tab) == said.fill_invitation

  // The keys point at (36, 15), below a dead end.
  tab.press("f")
  expect caption(tab) == "Lengthen this gallery by 4 wheels."
  tab.click("Fill in")
  tab.press("escape")
  expect caption(tab) == said.invitation and tab.attribute("Fill in", "aria-pressed") == "false"
}

test "a gallery that's being joined can't be marked until it's drilled, and then it goes as one" {
  set_time_limit(8m)
  tab = paused_cave()
  mouse.click(tab, :cell(23, 8))
  tab.click("Fill in")
  for x in [20.0, 26.0] {
    mouse.click(tab, :cell(x, 8))
    expect caption(tab) == "Wait for the drill to finish."
  }

  race_until(tab, 1, () => places(tab) == 212)
  for x in [20.0, 26.0] {
    mouse.move_to(tab, :cell(x, 8))
    expect caption(tab).starts_with("Fill in this gallery of 16 places, and move its ")
  }

  mouse.click(tab, :cell(26, 8))
  race_until(tab, 3, () => places(tab) == 196)
  expect caption(tab) == said.fill_invitation
}

test "a tap with Fill in on marks a gallery, reads nothing, and leaves all of its caption in sight" {
  set_time_limit(8m)
  tab = paused_cave(phone(each(320, 390)))
  finger.click(tab, :cell(22, 8))
  tab.click("Fill in")
  expect caption(tab) == said.fill_invitation
  finger.click(tab, :cell(22, 8))
  expect caption(tab) == said.waiting_for("5 more wheels") and is_caption_whole(tab)
  expect buried(tab) == 0

  tab.click("Fill in")
  expect caption(tab) == said.invitation
  finger.click(tab, :cell(22, 8))
  expect caption(tab) == said.raclette_read and buried(tab) == 0

  // A drag from the rock pans, marks nothing, and leaves everything two cells to the right.
  tab.click("Fill in")
  finger.drag(tab, :cell(20, 9), :cell(22, 9))
  expect caption(tab) == said.fill_invitation
  finger.click(tab, :cell(24, 8))
  expect caption(tab) == said.nine_offered
}

test "the keys alone can mark a gallery" {
  set_time_limit(8m)
  tab = paused_cave()
  press_keys(tab, "f s")
  expect caption(tab) == said.nine_offered
  press_keys(tab, "c")
  expect caption(tab) == said.waiting_for("5 more wheels") and buried(tab) == 0
}

test "all seven buttons show whole, in two rows at most, at any width" {
  set_time_limit(8m)
  tab = open_blank_tab()
  if each(true, false) { tab.add_touch_screen() }
  tab.visit("/")
  for width in 320..=1450 by 14 {
    tab.resize(width, 800)
    buttons = tab.bounding_boxes(css("footer button"))
    expect buttons.size == 7 and not tab.overflows_horizontally(css("footer"))
    expect not tab.overflows_horizontally(css("footer button"))

    // A row begins wherever a button is below the one before.
    var rows = 1
    for index, one in buttons {
      expect one.x >= 0.0 and one.x + one.width <= F64(width) and one.y + one.height <= 800.0
      expect not buttons[..index].any(other => one.overlaps(other))
      if index > 0 and one.y >= buttons[index - 1].y + buttons[index - 1].height { rows += 1 }
    }

    expect rows <= 2
  }
}

test "the picture outlines a whole gallery, and tells a waiting one from a closed or a kept one" {
  set_time_limit(8m)
  tab = paused_cave()
  tab.click("Fill in")
  mouse.move_to(tab, :cell(9, 12))
  look(tab)

  // Round the bend, it's the lower edge that's looked at.
  expect is_outlined(tab, 11.0, 12.0) and is_outlined(tab, 4.0, 14.14)
  expect is_outlined(tab, 6.0, 12.0) and not is_outlined(tab, 11.0, 10.0)
  expect not is_ringed(tab, 9.0, 12.0) and stage_shown(tab, 11.0, 12.0) == "plain"

  mouse.click(tab, :cell(9, 12))
  tab.press("f")
  look(tab)
  expect stage_shown(tab, 11.0, 12.0) == "waiting" and not is_outlined(tab, 11.0, 12.0)

  tab.press("f")
  race_until(tab, 2, () => caption(tab).starts_with("Closed, with "))
  expect caption(tab).ends_with(" wheels to move. Click to keep it.")
  tab.press("f")
  mouse.drag(tab, :cell(3, 13), :cell(2, 13))
  look(tab)
  expect stage_shown(tab, 11.0, 12.0) == "closed" and stage_shown(tab, 11.0, 10.0) == "plain"

  tab.press("f")
  mouse.click(tab, :cell(9, 12))
  tab.press("f")
  tab.press("1")
  look(tab)
  expect stage_shown(tab, 11.0, 12.0) == "plain" and places(tab) == 211
  mouse.drag(tab, :cell(3, 13), :cell(2, 13))
  wait(1s)
  expect places(tab) == 212
}

fn brightness_along(tab: BrowserTab, y: F64) -> Int {
  List.filled_by(9, step => color(tab, F64(14 + step), y)).sum(brightness)
}

test "a marked gallery fills with rubble, is then plain rock with no doorway, and can be carved" {
  set_time_limit(8m)

  // From this start, no shuttle's lamp is shining on the doorway when the clock is stopped.
  tab = running_cave()
  press_keys(tab, "f s c escape")
  race_until(tab, 2, () => places(tab) == 202)

  // The rubble heaps up and settles though the clock is stopped. It's paler than the rock.
  wait(1s)
  look(tab)
  heaped = brightness_along(tab, 8.25)
  wait(3s)
  look(tab)
  expect heaped > brightness_along(tab, 8.25) + 300
  for x in [13.58, 14.0, 16.0, 18.0, 20.0, 22.0] { expect is_plain_rock(tab, x, 8.0) }
  expect not is_plain_rock(tab, 13.58, 10.0)  // The next doorway down.

  mouse.put_down(tab, :cell(13, 8))
  mouse.move_to(tab, :cell(17, 8))
  expect caption(tab) == "Carve a gallery for 4 wheels."
  mouse.let_go(tab)
  race_until(tab, 1, () => places(tab) == 206)
}

test "the keys can carve rock that was a gallery when they came to it, or began their stroke" {
  set_time_limit(8m)
  tab = paused_cave()
  press_keys(tab, "f s c f a a a a a")
  if each(false, true) { press_keys(tab, "a a a a shift+d shift+d shift+d shift+d") }
  race_until(tab, 2, () => places(tab) == 202)
  wait(200ms)
  expect caption(tab) == "Carve a gallery for 4 wheels."
  press_keys(tab, "c")
  race_until(tab, 1, () => places(tab) == 206)
}

// ## Extra batches

test "Extra batch has the dairy make four more wheels, which come once the clock runs" {
  set_time_limit(8m)
  tab = paused_cave()
  tab.hover("Extra batch")
  wait(1s)
  expect tab.texts(css("[role=tooltip]")) == ["Have the dairy make four more wheels b"]
  tab.click("Extra batch")
  expect tab.is_visible(said.making("Reblochon"))
  wait(20s)
  expect (wheels(tab), sold(tab)) == (184, 0)
  run_to(tab, "1", "Day 1, 08:00")
  expect (wheels(tab), sold(tab)) == (188, 0)
}

test "B asks for a batch at night too, and for the next kind only when the last batch is out" {
  set_time_limit(8m)
  tab = paused_cave()
  run_to(tab, "8", "Day 2, 02:00")
  expect wheels_ever(tab) == 202
  press_keys(tab, "b b")
  expect tab.is_visible(said.making("Reblochon")) and tab.is_visible(said.still_busy)
  run_to(tab, "1", "Day 2, 03:00")
  expect wheels_ever(tab) == 206
  tab.press("b")
  expect tab.is_visible(said.making("Gouda"))
  run_to(tab, "1", "Day 2, 05:00")
  expect wheels_ever(tab) == 210
}

fn wheels_ever(tab: BrowserTab) -> Int { wheels(tab) + sold(tab) }

test "B leaves Fill in on, and marks nothing" {
  set_time_limit(8m)
  tab = paused_cave()
  mouse.move_to(tab, :cell(22, 8))
  press_keys(tab, "f b")
  expect tab.is_visible(said.making("Reblochon")) and is_filling(tab)
  expect caption(tab) == said.nine_offered
}

test "B leaves a stroke as it is" {
  set_time_limit(8m)
  tab = running_cave()
  mouse.put_down(tab, :cell(30, 15))
  mouse.move_to(tab, :cell(38, 15))
  tab.press("b")
  expect tab.is_visible(said.making("Reblochon"))
    and caption(tab) == "Carve a gallery for 8 wheels."
  mouse.let_go(tab)
  wait(4s)
  expect places(tab) == 219
}

test "a notice that appears under the resting mouse leaves the keys' stroke as it is" {
  set_time_limit(8m)
  tab = paused_cave()
  mouse.move_to(tab, :pixel(460, 95))
  press_keys(tab, "s s s s shift+s")
  expect caption(tab) == "Carve a gallery for 2 wheels."
  tab.press(each("b", "o"))
  wait(1s)
  expect tab.count(css(".toast:hover")) == 1 and caption(tab) == "Carve a gallery for 2 wheels."
  tab.press("c")
  expect places_at_eight(tab) == 213
}

test "on a phone, Extra batch leaves a reading as it is, and both its notices show whole" {
  set_time_limit(8m)
  tab = paused_cave(phone(each(320, 390)))
  finger.click(tab, :cell(22, 8))
  for notice in [said.making("Reblochon"), "{said.still_busy}"] {
    tab.tap("Extra batch")
    wait(1s)
    expect tab.is_visible(notice) and caption(tab) == said.raclette_read
    expect_notices_in_the_clear(tab)
  }
}

test "the dairy's notices show as the others do, at any width" {
  set_time_limit(8m)
  (tab, height) = (open_blank_tab(), each(800, 360))
  tab.visit("/")
  press_keys(tab, "b b")
  wait(1s)
  expect tab.count(css(".toast")) == 2
  for width in 320..=1400 by 24 {
    tab.resize(width, height)
    expect_notices_in_the_clear(tab)
  }
}

test "the notices say that a second batch has to wait for room" {
  set_time_limit(8m)
  tab = paused_cave()
  tab.press("b")
  expect tab.is_visible(said.making("Reblochon"))
  run_to(tab, "1", "Day 1, 08:00")
  expect (wheels(tab), sold(tab)) == (188, 0)
  press_keys(tab, "b b")
  expect tab.is_visible(said.promising("Gouda")) and tab.is_visible(said.no_room)
}

test "a marked gallery leaves a batch no room, until it's kept after all" {
  set_time_limit(8m)
  tab = paused_cave()
  press_keys(tab, "f s c b b")
  expect tab.is_visible(said.promising("Reblochon")) and tab.is_visible(said.no_room)
  press_keys(tab, "c b")
  expect tab.is_visible(said.still_busy)
  run_to(tab, "1", "Day 1, 08:00")
  expect (wheels(tab), sold(tab)) == (188, 0)
}

test "the notices about room show as the others do, at any width" {
  set_time_limit(8m)
  (tab, height) = (open_blank_tab(), each(800, 360))
  tab.visit("/")
  press_keys(tab, "f s c b b b")
  wait(1s)
  expect tab.is_visible(said.promising("Reblochon"))
    and tab.count(css(".toast"), showing: said.no_room) > 0
  for width in 320..=1400 by 12 {
    tab.resize(width, height)
    expect_notices_in_the_clear(tab)
  }
}

test "an extra wheel is read and ordered like any other" {
  set_time_limit(8m)

  // Some frames take two ticks. From this start, there's one with the first wheel in this cell.
  (tab, on_chute) = (running_cave(), middle_of(layout.chute[3]))
  tab.press("b")
  mouse.move_to(tab, on_chute)
  expect becomes_true(2s, () => caption(tab) != said.invitation)
  tab.press("p")
  expect caption(tab) == "Reblochon, ripe in 48 hours, due in 3 days."
  mouse.click(tab, on_chute)
  expect caption(tab) == "Reblochon, ripe in 48 hours, ordered."
}

// ## Calling off a click

test "Escape calls off a click, and the next one works as usual" {
  set_time_limit(8m)
  tab = paused_cave()
  if each(false, true) { tab.press("f") }
  mouse.put_down(tab, :cell(22, 8))
  tab.press("escape")
  mouse.let_go(tab)
  expect buried(tab) == 0 and not is_filling(tab)
  click_in_place(tab)
  expect buried(tab) == 1
  tab.press("f")
  expect caption(tab) == said.nine_offered
}

// What's offered with Fill in on isn't what's offered with it off, so a switch calls off a press.
test "whatever a press began on, letting go does nothing once it's called off" {
  set_time_limit(8m)
  (tab, pointer) = (paused_cave(), each(mouse, finger))
  for was_filling in [false, true] {
    for interruption in ["escape", "f", "f f", "escape f"] {
      // A gallery's back wheel, the rock between two ends, and open rock.
      for at in [Cell(22, 8), Cell(23, 8), Cell(33, 14)] {
        set_filling(tab, was_filling)
        (x, y) = pixel_of(tab, middle_of(at))
        pointer.put_down(tab, :pixel(x, y))
        press_keys(tab, interruption)
        pointer.move_to(tab, :pixel(x + 2.0, y))
        pointer.let_go(tab)
        expect buried(tab) == 0 and not caption(tab).contains("Tap again")
      }

      set_filling(tab, true)
      mouse.move_to(tab, :cell(22, 8))
      expect caption(tab) == said.nine_offered
    }
  }

  expect places_at_eight(tab) == 211
}

test "letting go of the right button does nothing, even to a stroke that the keys began" {
  set_time_limit(8m)
  tab = paused_cave()
  mouse.move_to(tab, :cell(30, 15))
  press_keys(tab, "shift+d shift+d shift+d")
  tab.right_click(css("canvas"))
  expect caption(tab) == "Carve a gallery for 3 wheels."
  expect places_at_eight(tab) == 211
}

// ## A click that slips

test "a click between two ends joins them, though it slips onto a wheel" {
  set_time_limit(8m)
  tab = paused_cave()
  mouse.put_down(tab, :pixel(480, 266))
  mouse.move_to(tab, :pixel(477, 266))
  expect caption(tab) == said.join_offer
  mouse.let_go(tab)
  expect buried(tab) == 0 and places_at_eight(tab) == 212
}

test "a click on a back wheel orders it, though it slips into the rock" {
  set_time_limit(8m)
  tab = paused_cave()
  mouse.put_down(tab, :pixel(475, 266))
  mouse.move_to(tab, :pixel(479, 266))
  expect caption(tab) == said.raclette
  mouse.let_go(tab)
  expect caption(tab) == said.raclette_ordered and buried(tab) == 1
  expect places_at_eight(tab) == 211
}

test "a tap on a back wheel reads it, though it slips into the rock" {
  set_time_limit(8m)
  tab = paused_cave(phone())
  finger.drag(tab, :pixel(209, 301), :pixel(214, 301))
  expect caption(tab) == said.raclette_read and places_at_eight(tab) == 211
}

test "a drag from a back wheel is more than a slip, and joins the ends" {
  set_time_limit(8m)
  tab = paused_cave()
  mouse.drag(tab, :cell(22, 8), :cell(23, 8))
  expect buried(tab) == 0 and places_at_eight(tab) == 212
}

test "a stroke takes in the cells that it crossed while it might still have been a slip" {
  set_time_limit(8m)
  tab = paused_cave()
  mouse.put_down(tab, :cell(30, 13.45))
  mouse.move_to(tab, :cell(30, 13.55))
  mouse.move_to(tab, :cell(34, 14))
  expect caption(tab) == "Carve a gallery for 4 wheels."
}

fn chalk_at(model: Cave, at: Cell) -> List<Cell> {
  Sketch.start(model.planned(), at)?.route() else []
}

fn offer_at(model: Cave, at: Cell, is_on: Bool) -> Text {
  if is_on { words.about_filling(model, at) } else { words.caption(model, at, chalk_at(model, at)) }
}

fn click_model(edit model: Cave, at: Cell, is_on: Bool) {
  if is_on {
    model.mark_or_keep(at)
  } else if model.stock.wheels.has(at) {
    model.order(at)
  } else {
    model.carve(chalk_at(model, at))
  }
}

// Each press is just inside an edge or a corner of its cell, near the galleries' ends, and slips
// over it. The model is clicked in that cell, and knows nothing of slips.
test "wherever a click or a tap slips to, it's captioned and acts as if it had stayed put" {
  set_time_limit(8m)
  (pointer, is_on) = (each(mouse, finger), each(false, true))
  tab = paused_cave()
  set_filling(tab, is_on)
  var rng = random.new(1), model = Cave(), being_read: Cell? = none
  for _ in 0..16 {
    at = Cell(rng.between(21, 24), rng.between(6, 10))
    (across, down) = (F64(rng.between(-1, 1)), F64(rng.between(-1, 1)))
    (x, y) = pixel_of(tab, :cell(F64(at.x) + 0.42 * across, F64(at.y) + 0.42 * down))
    slip = if pointer == finger { 6.0 } else { 2.5 }

    // The second time, the mouse is pressed where it slipped to, without being moved.
    for time in 0..rng.between(1, 2) {
      if time == 0 or pointer == finger {
        pointer.put_down(tab, :pixel(x, y))
      } else {
        tab.pointer_down()
      }

      offered = caption(tab)
      if pointer == mouse { expect offered == offer_at(model, at, is_on) }
      pointer.move_to(tab, :pixel(x + slip * across, y + slip * down))
      expect caption(tab) == offered
      pointer.let_go(tab)

      if pointer == finger and not is_on {
        is_wheel = model.stock.wheels.has(at)
        if not is_wheel or being_read == at { click_model(edit model, at, is_on) }
        being_read = if is_wheel { at } else { none }
        expect caption(tab) == words.caption(model, being_read, [], being_read: being_read)
      } else {
        click_model(edit model, at, is_on)
        expect caption(tab) == offer_at(model, at, is_on)
      }

      expect buried(tab) == model.buried().size
    }
  }

  run_to(tab, "3", "Day 1, 09:00")
  expect places(tab) == model.planned().capacity()
}

// The gallery is lengthened to (22, 7), so each of its wheels rolls one place back.
test "a press stays with the wheel that it began on, and never slips to one that rolls under it" {
  set_time_limit(8m)
  (pointer, row) = (each(mouse, finger), each(8.0, 7.0))
  tab = paused_cave()
  mouse.drag(tab, :cell(22, 8), :cell(22, 7))
  if pointer == finger { finger.click(tab, :cell(22, 8)) }
  pointer.put_down(tab, :cell(22, row))
  run_to(tab, "3", "Day 1, 08:00")
  expect caption(tab).contains(", behind 8 wheels.")
  pointer.let_go(tab)

  mouse.move_to(tab, :cell(22, 8))
  expect caption(tab).ends_with(", behind 7 wheels.") and not caption(tab).contains("ordered")
  mouse.move_to(tab, :cell(22, 7))
  expect caption(tab).contains("ordered") == (row == 8.0)
}

// ## When the view moves

test "after the keys move the view, the caption tells of the wheel that a click then orders" {
  set_time_limit(8m)
  tab = paused_cave()
  mouse.move_to(tab, :cell(22, 8))
  press_keys(tab, "+ up")
  expect caption(tab) == "Raclette, ripe in 3 hours, due in 2 days, behind 7 wheels."
  click_in_place(tab)
  expect caption(tab) == "Raclette, ripe in 3 hours, ordered, buried behind 7 wheels."
}

test "after the keys move the view, the caption offers the rock that's come under the mouse" {
  set_time_limit(8m)
  tab = paused_cave()
  mouse.move_to(tab, :cell(22, 8))
  press_keys(tab, "+ left")
  expect caption(tab) == "Lengthen this gallery by 1 wheel."
}

test "after a drag to move the view, the outline and the caption are of the gallery under the mouse" {
  set_time_limit(8m)
  tab = paused_cave()
  tab.press("f")
  mouse.drag(tab, :cell(22, 8), :cell(5, 10))
  expect caption(tab) == "Fill in this gallery of 10 places, and move its 10 wheels."
  look(tab)
  expect is_outlined(tab, 11.0, 10.0) and not is_outlined(tab, 20.0, 8.0)
}

type ViewMove = key | key_after_escape | scroll | drag | resize

// Returns where the mouse is left.
fn make_view_move(tab: BrowserTab, way: ViewMove, edit rng: random.Rng, from: Spot) -> Spot {
  canvas = css("canvas")
  match way {
    :key => tab.press(["+", "-", "left", "right", "up", "down"][rng.below(6)])
    :key_after_escape =>
      press_keys(tab, if rng.chance(0.5) { "escape + -" } else { "w escape + -" })
    :scroll => {
      tab.scroll_by(canvas, 0.0, F64(rng.between(-300, 100)))
      frame = tab.bounding_box(canvas)
      return :pixel(frame.width / 2.0, frame.height / 2.0)
    }
    :resize => {
      tab.resize(rng.between(800, 1000), rng.between(560, 700))
      wait(400ms)
    }
    :drag => {
      to = Spot.pixel(F64(rng.between(100, 700)), F64(rng.between(120, 380)))
      tab.pointer_down()
      press_keys(tab, "f f")  // So it pans even from the rock.
      mouse.move_to(tab, to)
      mouse.let_go(tab)
      return to
    }
  }

  from
}

test "however the view has moved, the caption is the one that the mouse would get by coming there" {
  set_time_limit(8m)
  (tab, is_on) = (paused_cave(), each(false, true))
  var rng = random.new(2), at = Spot.pixel(400, 250), captions = Set<Text>()
  press_keys(tab, "+ +")
  mouse.move_to(tab, at)
  for step in 0..30 {
    at = make_view_move(tab, ViewMove.all[step % ViewMove.all.size], edit rng, at)
    set_filling(tab, is_on)
    shown = caption(tab)
    tab.hover(css(".legend"))
    mouse.move_to(tab, at)
    expect shown == caption(tab)
    captions.add(shown)
  }

  expect captions.size > 3
}

test "once the view has moved something else under a held mouse, letting go does nothing" {
  set_time_limit(8m)
  tab = paused_cave()
  for (is_on, x, keys, shown) in [
    (false, 22.0, "+ up", "Raclette, ripe in 3 hours, due in 2 days, behind 7 wheels."),
    (false, 22.0, "+ left", "Lengthen this gallery by 1 wheel."),
    (false, 23.0, "+ up", "Raclette, ripe in 3 hours, due in 2 days, behind 7 wheels."),
    (false, 23.0, "+ down", said.join_offer),  // These are the next two ends down.
    (true, 22.0, "+ left", said.fill_invitation),
    (true, 22.0, "+ up", said.nine_offered),  // This is the next gallery up.
    (true, 23.0, "+ up", said.nine_offered),
  ] {
    set_filling(tab, is_on)
    mouse.put_down(tab, :cell(x, 8))
    press_keys(tab, keys)
    expect caption(tab) == shown
    mouse.let_go(tab)
    expect caption(tab) == shown and buried(tab) == 0
    tab.press("0")
  }

  mouse.move_to(tab, :cell(22, 8))
  expect caption(tab) == said.nine_offered and places_at_eight(tab) == 211
}

test "a stroke follows the mouse when the view has moved under it" {
  set_time_limit(8m)
  tab = paused_cave()
  mouse.put_down(tab, :cell(30, 15))
  mouse.move_to(tab, :cell(38, 15))
  press_keys(tab, "+ down")
  shown = caption(tab)
  mouse.move_to(tab, :cell(38.05, 15))
  expect shown == caption(tab) and shown != "Carve a gallery for 8 wheels."
}

test "when the view has moved, the keys' mark still has its cell, and a reading its wheel" {
  set_time_limit(8m)
  (tab, pointer) = (paused_cave(), each(mouse, finger))
  mouse.move_to(tab, :cell(21, 8))
  if pointer == finger { finger.click(tab, :cell(22, 8)) } else { tab.press("d") }
  press_keys(tab, "+ up left")
  expect caption(tab) == if pointer == finger { said.raclette_read } else { said.raclette }
}

test "the mouse is still followed when the view has moved, after a notice under it is dismissed" {
  set_time_limit(8m)
  tab = paused_cave()
  press_keys(tab, "b + + +")
  wait(1s)
  button = tab.bounding_box("Dismiss")
  tab.click("Dismiss")
  wait(1s)
  expect caption(tab) != said.invitation
  tab.press("down")
  shown = caption(tab)
  mouse.move_to(tab, :pixel(button.x + button.width / 2.0, button.y + button.height / 2.0))
  expect shown == caption(tab) and shown != said.invitation
}

// ## Held keys

test "held down, O makes one order, and F switches Fill in once" {
  tab = open_tab("/")
  hold_key(tab, "o", 30)
  expect tab.count(css(".toast")) == 1 and tab.is_visible(said.first_order) and buried(tab) == 3
  hold_key(tab, "f", 1)
  expect is_filling(tab)
}

test "held down, Shift and D go on with a stroke" {
  set_time_limit(8m)
  tab = paused_cave()
  mouse.move_to(tab, :cell(30, 15))
  tab.key_down("shift")
  hold_key(tab, "d", 2)
  tab.key_up("shift")
  expect caption(tab) == "Carve a gallery for 3 wheels."
}

// The cave is paused with Fill in on, and the keys' mark is on a gallery, so that C would show too.
fn ready_for_any_key() -> BrowserTab {
  tab = open_tab("/")
  press_keys(tab, "p f s")
  tab
}

// It goes through the page's own list of keys, so it takes in any that's added later.
test "held down, a key does what one press does, unless it moves the mark" {
  set_time_limit(8m)
  command = panel.commands[each(0..panel.commands.size)]
  (held, pressed) = (ready_for_any_key(), ready_for_any_key())
  expect caption(held).starts_with("Fill in this gallery")
  key = command.keys.strip_prefix("shift+") else command.keys
  if key != command.keys { held.key_down("shift") }
  hold_key(held, key, 3)
  for _ in 0..(if key is "w" | "a" | "s" | "d" { 4 } else { 1 }) { pressed.press(command.keys) }
  expect held.screen() == pressed.screen()
}

test "held down on a button, Enter or Space presses it once" {
  set_time_limit(8m)
  (key, button) = (each("enter", "space"), each("Surprise order", "Extra batch", "Fill in"))
  (held, clicked) = (open_tab("/"), open_tab("/"))
  held.focus(button)
  hold_key(held, key, 3)
  clicked.click(button)
  for shown in [".toast", "dd"] { expect held.texts(css(shown)) == clicked.texts(css(shown)) }
  expect is_filling(held) == is_filling(clicked)
}

test "held down, Escape doesn't call off a later click, and the arrows and + go on moving the view" {
  set_time_limit(8m)
  tab = paused_cave()
  mouse.move_to(tab, :cell(22, 8))
  tab.key_down("escape")
  tab.pointer_down()
  tab.key_repeat("escape")
  mouse.let_go(tab)
  tab.key_up("escape")
  expect buried(tab) == 1

  press_keys(tab, "+ + left left left")
  by_presses = caption(tab)
  tab.press("0")
  hold_key(tab, "+", 1)
  hold_key(tab, "left", 2)
  expect caption(tab) == by_presses and by_presses != said.raclette_ordered
}

// ## The keys after a button

test "the arrows still pan after a click on Pause" {
  set_time_limit(8m)
  tab = paused_cave()
  press_keys(tab, "+ up")
  if each(false, true) { tab.click("Pause") }
  tab.press("left")
  mouse.move_to(tab, :cell(22, 8))
  expect caption(tab) == "Raclette, ripe in 3 hours, due in 2 days, behind 5 wheels."
}

// What the mouse finds at two pixels, which tells one view from another.
fn view_of(tab: BrowserTab) -> List<Text> {
  var seen = List<Text>()
  for (x, y) in [(475.0, 266.0), (250.0, 190.0)] {
    mouse.move_to(tab, :pixel(x, y))
    seen.push(caption(tab))
  }

  seen
}

test "every key that moves the view does the same, whichever button has the focus" {
  set_time_limit(8m)
  (tab, ways) = (paused_cave(), ["+ left up", "+ + right down -"])
  var wanted = List<List<Text>>()
  for keys in ways {
    press_keys(tab, "0 {keys}")
    wanted.push(view_of(tab))
  }

  expect wanted[0] != wanted[1]
  buttons = tab.texts(css("footer button"))
  expect buttons.size == 7
  for button in buttons {
    tab.focus(button)
    for index, keys in ways {
      press_keys(tab, "0 {keys}")
      expect view_of(tab) == wanted[index] and tab.is_focused(button)
    }
  }
}

test "Tab, Enter and Space work the button that has the focus" {
  tab = open_tab("/")
  tab.click("8×")
  press_keys(tab, "left tab enter")
  expect is_filling(tab)
  press_keys(tab, "+ tab space")
  expect tab.is_visible(said.making("Reblochon"))
}
