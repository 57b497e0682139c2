// Ordering wheels with the mouse, and surprise orders.
import test_tabs { open_tab, wait }
import ./helpers {
  buried, caption, click_in_place, color, is_red, look, mouse, paused_cave, running_cave,
}
import ./said

with test_tabs

// The first visit in README.md gives these captions.
test "a click orders the wheel that's pointed at, and a second click changes nothing" {
  set_time_limit(8m)
  tab = paused_cave()
  expect caption(tab) == said.invitation
  mouse.move_to(tab, :cell(3, 3))
  expect caption(tab) == "Comté, ripe, due in 6 hours, behind 10 wheels."
  for _ in 0..2 {
    click_in_place(tab)
    expect caption(tab) == "Comté, ripe, ordered, buried behind 10 wheels." and buried(tab) == 1
  }
}

test "a click on the cheese at the back ties a ribbon on it, rings it in blue and calls the van" {
  set_time_limit(8m)
  tab = running_cave()
  look(tab)
  expect not is_red(color(tab, 41.4, -0.95))
  mouse.move_to(tab, :cell(3, 3))
  expect caption(tab) == "Comté, ripe, due in 6 hours, behind 10 wheels."
  mouse.click(tab, :cell(3, 3))
  expect caption(tab) == "Comté, ripe, ordered, buried behind 10 wheels."
  expect buried(tab) == 1
  mouse.move_to(tab, :cell(20, -4))
  wait(3s)
  look(tab)
  expect is_red(color(tab, 3.0, 3.0))
  expect color(tab, 3.0, 3.38).b > color(tab, 4.0, 3.38).b + 60
  expect is_red(color(tab, 41.4, -0.95))
}

test "an ordered wheel is ringed under the pointer, and ends up on the van" {
  set_time_limit(8m)
  tab = running_cave()
  mouse.click(tab, :cell(3, 3))  // This one keeps the van waiting.
  mouse.click(tab, :cell(29, 8))
  look(tab)
  expect color(tab, 29.0, 8.47).b > 180
  expect not is_red(color(tab, 41.4, -1.6))
  wait(20s)
  look(tab)
  expect is_red(color(tab, 41.4, -1.6))
}

test "surprise orders can be called until no ripe wheel is left" {
  tab = open_tab("/")
  tab.click("Surprise order")
  expect tab.is_visible(said.first_order)
  expect buried(tab) == 3
  for _ in 0..40 { tab.press("o") }
  expect tab.screen().contains("Every ripe wheel is spoken for.")
}
