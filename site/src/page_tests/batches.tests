// Extra batches.
import test_tabs { BrowserTab, becomes_true, css, wait }
import ../rules/layout
import ./helpers {
  caption, expect_notices_in_the_clear, finger, is_filling, middle_of, mouse, paused_cave, phone,
  places, places_at_eight, press_keys, run_to, running_cave, sold, wheels,
}
import ./said

with test_tabs

test "Extra batch has the dairy make four more wheels, which come once the clock runs" {
  set_time_limit(8m)
  tab = paused_cave()
  tab.hover("Extra batch")
  wait(1s)
  expect tab.texts(css("[role=tooltip]")) == ["Have the dairy make four more wheels b"]
  tab.click("Extra batch")
  expect tab.is_visible(said.making("Reblochon"))
  wait(20s)
  expect (wheels(tab), sold(tab)) == (184, 0)
  run_to(tab, "1", "Day 1, 08:00")
  expect (wheels(tab), sold(tab)) == (188, 0)
}

fn wheels_ever(tab: BrowserTab) -> Int { wheels(tab) + sold(tab) }

test "B asks for a batch at night too, and for the next kind only when the last batch is out" {
  set_time_limit(8m)
  tab = paused_cave()
  run_to(tab, "8", "Day 2, 02:00")
  expect wheels_ever(tab) == 202
  press_keys(tab, "b b")
  expect tab.is_visible(said.making("Reblochon")) and tab.is_visible(said.still_busy)
  run_to(tab, "1", "Day 2, 03:00")
  expect wheels_ever(tab) == 206
  tab.press("b")
  expect tab.is_visible(said.making("Gouda"))
  run_to(tab, "1", "Day 2, 05:00")
  expect wheels_ever(tab) == 210
}

test "an extra wheel is read and ordered like any other" {
  set_time_limit(8m)

  // Some frames take two ticks. From this start, there's one with the first wheel in this cell.
  (tab, on_chute) = (running_cave(), middle_of(layout.chute[3]))
  tab.press("b")
  mouse.move_to(tab, on_chute)
  expect becomes_true(2s, () => caption(tab) != said.invitation)
  tab.press("p")
  expect caption(tab) == "Reblochon, ripe in 48 hours, due in 3 days."
  mouse.click(tab, on_chute)
  expect caption(tab) == "Reblochon, ripe in 48 hours, ordered."
}

// ## Waiting for room

test "the notices say that a second batch has to wait for room" {
  set_time_limit(8m)
  tab = paused_cave()
  tab.press("b")
  expect tab.is_visible(said.making("Reblochon"))
  run_to(tab, "1", "Day 1, 08:00")
  expect (wheels(tab), sold(tab)) == (188, 0)
  press_keys(tab, "b b")
  expect tab.is_visible(said.promising("Gouda")) and tab.is_visible(said.no_room)
}

test "a marked gallery leaves a batch no room, until it's kept after all" {
  set_time_limit(8m)
  tab = paused_cave()
  press_keys(tab, "f s c b b")
  expect tab.is_visible(said.promising("Reblochon")) and tab.is_visible(said.no_room)
  press_keys(tab, "c b")
  expect tab.is_visible(said.still_busy)
  run_to(tab, "1", "Day 1, 08:00")
  expect (wheels(tab), sold(tab)) == (188, 0)
}

// ## What a press leaves as it is

test "B leaves Fill in on, and marks nothing" {
  set_time_limit(8m)
  tab = paused_cave()
  mouse.move_to(tab, :cell(22, 8))
  press_keys(tab, "f b")
  expect tab.is_visible(said.making("Reblochon")) and is_filling(tab)
  expect caption(tab) == said.nine_offered
}

test "B leaves a stroke as it is" {
  set_time_limit(8m)
  tab = running_cave()
  mouse.put_down(tab, :cell(30, 15))
  mouse.move_to(tab, :cell(38, 15))
  tab.press("b")
  expect tab.is_visible(said.making("Reblochon"))
    and caption(tab) == "Carve a gallery for 8 wheels."
  mouse.let_go(tab)
  wait(4s)
  expect places(tab) == 219
}

test "a notice that appears under the resting mouse leaves the keys' stroke as it is" {
  set_time_limit(8m)
  tab = paused_cave()
  mouse.move_to(tab, :pixel(460, 95))
  press_keys(tab, "s s s s shift+s")
  expect caption(tab) == "Carve a gallery for 2 wheels."
  tab.press(each("b", "o"))
  wait(1s)
  expect tab.count(css(".toast:hover")) == 1 and caption(tab) == "Carve a gallery for 2 wheels."
  tab.press("c")
  expect places_at_eight(tab) == 213
}

test "on a phone, Extra batch leaves a reading as it is, and both its notices show whole" {
  set_time_limit(8m)
  tab = paused_cave(phone(each(320, 390)))
  finger.click(tab, :cell(22, 8))
  for notice in [said.making("Reblochon"), "{said.still_busy}"] {
    tab.tap("Extra batch")
    wait(1s)
    expect tab.is_visible(notice) and caption(tab) == said.raclette_read
    expect_notices_in_the_clear(tab)
  }
}
