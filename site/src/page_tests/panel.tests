// The words and buttons around the picture, and how they fit in the window.
import test_tabs { css, open_blank_tab, open_tab, wait }
import ../work/cave { Cave }
import ./helpers { caption, expect_notices_in_the_clear, is_caption_whole, press_keys }
import ./said

with test_tabs

test "the panel gives the time, the counts and the kinds of cheese" {
  tab = open_tab("/")
  expect tab.texts(css(".clock")) == ["Day 1, 07:00 · working hours"]
  expect tab.texts(css("dt")) == ["wheels", "places", "buried", "sold"]
  expect tab.texts(css("dd")) == ["{Cave().stock.wheels.size}", "211", "0", "0"]
  expect tab.texts(css(".legend li")) == [
    "Reblochon 2 days",
    "Gouda 3 days",
    "Raclette 4 days",
    "Mimolette 6 days",
    "Comté 8 days",
    "ripe",
    "buried",
    "waiting",
    "closed",
    "Keys: W A S D point, Shift drags, C clicks",
  ]
  expect caption(tab).starts_with("Drag in the rock to carve.")
}

// The first caption is the longest, and a reading's can be as long.
test "all of the caption shows, at any width" {
  set_time_limit(8m)
  tab = open_blank_tab()
  if each(true, false) { tab.add_touch_screen() }
  tab.visit("/")
  for width in 320..=1450 by 15 {
    tab.resize(width, 700)
    expect is_caption_whole(tab)
  }
}

test "all seven buttons show whole, in two rows at most, at any width" {
  set_time_limit(8m)
  tab = open_blank_tab()
  if each(true, false) { tab.add_touch_screen() }
  tab.visit("/")
  for width in 320..=1450 by 14 {
    tab.resize(width, 800)
    buttons = tab.bounding_boxes(css("footer button"))
    expect buttons.size == 7 and not tab.overflows_horizontally(css("footer"))
    expect not tab.overflows_horizontally(css("footer button"))

    // A row begins wherever a button is below the one before.
    var rows = 1
    for index, one in buttons {
      expect one.x >= 0.0 and one.x + one.width <= F64(width) and one.y + one.height <= 800.0
      expect not buttons[..index].any(other => one.overlaps(other))
      if index > 0 and one.y >= buttons[index - 1].y + buttons[index - 1].height { rows += 1 }
    }

    expect rows <= 2
  }
}

// ## Notices

test "a notice shows whole, and covers neither the title, the clock nor the counts" {
  set_time_limit(8m)
  tab = open_blank_tab()
  tab.resize(each(320, 390, 600, 720, 800, 1280), 800)
  tab.visit("/")
  tab.click("Surprise order")
  wait(1s)
  expect tab.is_visible(said.first_order)
  expect_notices_in_the_clear(tab)
}

// Three is the most that show at once. The lower window is a phone on its side.
test "so do three notices, at any width" {
  set_time_limit(8m)
  (tab, height) = (open_blank_tab(), each(800, 360))
  tab.visit("/")
  for _ in 0..3 { tab.press("o") }
  wait(1s)
  expect tab.count(css(".toast")) == 3
  for width in 320..=1400 by 8 {
    tab.resize(width, height)
    expect_notices_in_the_clear(tab)
  }
}

test "the dairy's notices show as the others do, at any width" {
  set_time_limit(8m)
  (tab, height) = (open_blank_tab(), each(800, 360))
  tab.visit("/")
  press_keys(tab, "b b")
  wait(1s)
  expect tab.count(css(".toast")) == 2
  for width in 320..=1400 by 24 {
    tab.resize(width, height)
    expect_notices_in_the_clear(tab)
  }
}

test "the notices about room show as the others do, at any width" {
  set_time_limit(8m)
  (tab, height) = (open_blank_tab(), each(800, 360))
  tab.visit("/")
  press_keys(tab, "f s c b b b")
  wait(1s)
  expect tab.is_visible(said.promising("Reblochon"))
    and tab.count(css(".toast"), showing: said.no_room) > 0
  for width in 320..=1400 by 12 {
    tab.resize(width, height)
    expect_notices_in_the_clear(tab)
  }
}
