// Marking galleries to be filled in, and watching them go.
import test_tabs { BrowserTab, wait }
import ./helpers {
  brightness, buried, caption, color, finger, is_caption_whole, is_filling, is_outlined,
  is_plain_rock, is_ringed, look, mouse, paused_cave, phone, places, press_keys, race_until,
  running_cave, stage_shown,
}
import ./said

with test_tabs

test "a click marks a gallery or keeps it, and the caption says how many wheels it's waiting for" {
  set_time_limit(8m)
  tab = paused_cave()
  tab.click("Fill in")
  expect caption(tab) == said.fill_invitation and is_filling(tab)
  mouse.move_to(tab, :cell(22, 8))
  expect caption(tab) == said.nine_offered
  mouse.click(tab, :cell(22, 8))
  expect caption(tab) == said.waiting_for("5 more wheels")
  expect places(tab) == 211 and buried(tab) == 0
  mouse.click(tab, :cell(14, 12))
  expect caption(tab) == said.waiting_for("10 more wheels")
  mouse.click(tab, :cell(22, 8))
  expect caption(tab) == said.nine_offered
  mouse.move_to(tab, :cell(14, 12))
  expect caption(tab) == said.waiting_for("1 more wheel")

  // Nothing was ordered.
  mouse.move_to(tab, :cell(22, 8))
  tab.press("f")
  expect caption(tab) == said.raclette

  // The twelve galleries that leave 102 places.
  tab.press("f")
  for row in 0..7 { mouse.click(tab, :cell(12, F64(4 + 2 * row))) }
  for row in 0..4 { mouse.click(tab, :cell(14, F64(4 + 2 * row))) }
  mouse.move_to(tab, :cell(14, 14))
  expect caption(tab) == "At least 100 places must stay."
  mouse.click(tab, :cell(14, 14))
  expect caption(tab) == "At least 100 places must stay."
}

test "Fill in rubs out a stroke, and the pointer and the keys carve nothing until it's off again" {
  set_time_limit(8m)
  tab = running_cave()
  mouse.put_down(tab, :cell(30, 15))
  mouse.move_to(tab, :cell(38, 15))
  tab.press("f")
  expect caption(tab) == said.fill_invitation
  mouse.let_go(tab)
  mouse.drag(tab, :cell(30, 15), :cell(38, 15))
  mouse.click(tab, :cell(38, 15))
  press_keys(tab, "shift+a shift+a c")
  wait(2s)
  expect places(tab) == 211 and caption(tab) == said.fill_invitation

  // The keys point at (36, 15), below a dead end.
  tab.press("f")
  expect caption(tab) == "Lengthen this gallery by 4 wheels."
  tab.click("Fill in")
  tab.press("escape")
  expect caption(tab) == said.invitation and tab.attribute("Fill in", "aria-pressed") == "false"
}

test "a gallery that's being joined can't be marked until it's drilled, and then it goes as one" {
  set_time_limit(8m)
  tab = paused_cave()
  mouse.click(tab, :cell(23, 8))
  tab.click("Fill in")
  for x in [20.0, 26.0] {
    mouse.click(tab, :cell(x, 8))
    expect caption(tab) == "Wait for the drill to finish."
  }

  race_until(tab, 1, () => places(tab) == 212)
  for x in [20.0, 26.0] {
    mouse.move_to(tab, :cell(x, 8))
    expect caption(tab).starts_with("Fill in this gallery of 16 places, and move its ")
  }

  mouse.click(tab, :cell(26, 8))
  race_until(tab, 3, () => places(tab) == 196)
  expect caption(tab) == said.fill_invitation
}

test "a tap with Fill in on marks a gallery, reads nothing, and leaves all of its caption in sight" {
  set_time_limit(8m)
  tab = paused_cave(phone(each(320, 390)))
  finger.click(tab, :cell(22, 8))
  tab.click("Fill in")
  expect caption(tab) == said.fill_invitation
  finger.click(tab, :cell(22, 8))
  expect caption(tab) == said.waiting_for("5 more wheels") and is_caption_whole(tab)
  expect buried(tab) == 0

  tab.click("Fill in")
  expect caption(tab) == said.invitation
  finger.click(tab, :cell(22, 8))
  expect caption(tab) == said.raclette_read and buried(tab) == 0

  // A drag from the rock pans, marks nothing, and leaves everything two cells to the right.
  tab.click("Fill in")
  finger.drag(tab, :cell(20, 9), :cell(22, 9))
  expect caption(tab) == said.fill_invitation
  finger.click(tab, :cell(24, 8))
  expect caption(tab) == said.nine_offered
}

test "the keys alone can mark a gallery" {
  set_time_limit(8m)
  tab = paused_cave()
  press_keys(tab, "f s")
  expect caption(tab) == said.nine_offered
  press_keys(tab, "c")
  expect caption(tab) == said.waiting_for("5 more wheels") and buried(tab) == 0
}

// ## The picture

test "the picture outlines a whole gallery, and tells a waiting one from a closed or a kept one" {
  set_time_limit(8m)
  tab = paused_cave()
  tab.click("Fill in")
  mouse.move_to(tab, :cell(9, 12))
  look(tab)

  // Round the bend, it's the lower edge that's looked at.
  expect is_outlined(tab, 11.0, 12.0) and is_outlined(tab, 4.0, 14.14)
  expect is_outlined(tab, 6.0, 12.0) and not is_outlined(tab, 11.0, 10.0)
  expect not is_ringed(tab, 9.0, 12.0) and stage_shown(tab, 11.0, 12.0) == "plain"

  mouse.click(tab, :cell(9, 12))
  tab.press("f")
  look(tab)
  expect stage_shown(tab, 11.0, 12.0) == "waiting" and not is_outlined(tab, 11.0, 12.0)

  tab.press("f")
  race_until(tab, 2, () => caption(tab).starts_with("Closed, with "))
  expect caption(tab).ends_with(" wheels to move. Click to keep it.")
  tab.press("f")
  mouse.drag(tab, :cell(3, 13), :cell(2, 13))
  look(tab)
  expect stage_shown(tab, 11.0, 12.0) == "closed" and stage_shown(tab, 11.0, 10.0) == "plain"

  tab.press("f")
  mouse.click(tab, :cell(9, 12))
  tab.press("f")
  tab.press("1")
  look(tab)
  expect stage_shown(tab, 11.0, 12.0) == "plain" and places(tab) == 211
  mouse.drag(tab, :cell(3, 13), :cell(2, 13))
  wait(1s)
  expect places(tab) == 212
}

fn brightness_along(tab: BrowserTab, y: F64) -> Int {
  List.filled_by(9, step => color(tab, F64(14 + step), y)).sum(brightness)
}

test "a marked gallery fills with rubble, is then plain rock with no doorway, and can be carved" {
  set_time_limit(8m)

  // From this start, no shuttle's lamp is shining on the doorway when the clock is stopped.
  tab = running_cave()
  press_keys(tab, "f s c escape")
  race_until(tab, 2, () => places(tab) == 202)

  // The rubble heaps up and settles though the clock is stopped. It's paler than the rock.
  wait(1s)
  look(tab)
  heaped = brightness_along(tab, 8.25)
  wait(3s)
  look(tab)
  expect heaped > brightness_along(tab, 8.25) + 300
  for x in [13.58, 14.0, 16.0, 18.0, 20.0, 22.0] { expect is_plain_rock(tab, x, 8.0) }
  expect not is_plain_rock(tab, 13.58, 10.0)  // The next doorway down.

  mouse.put_down(tab, :cell(13, 8))
  mouse.move_to(tab, :cell(17, 8))
  expect caption(tab) == "Carve a gallery for 4 wheels."
  mouse.let_go(tab)
  race_until(tab, 1, () => places(tab) == 206)
}

test "the keys can carve rock that was a gallery when they came to it, or began their stroke" {
  set_time_limit(8m)
  tab = paused_cave()
  press_keys(tab, "f s c f a a a a a")
  if each(false, true) { press_keys(tab, "a a a a shift+d shift+d shift+d shift+d") }
  race_until(tab, 2, () => places(tab) == 202)
  wait(200ms)
  expect caption(tab) == "Carve a gallery for 4 wheels."
  press_keys(tab, "c")
  race_until(tab, 1, () => places(tab) == 206)
}
