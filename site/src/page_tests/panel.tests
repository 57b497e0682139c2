// The words and buttons around the picture, and how they fit in the window.
import test_tabs { css, open_blank_tab, open_tab, wait }
import ../work/cave { Cave }
import ./helpers { caption, expect_notices_in_the_clear, is_caption_whole, press_keys }
import ./said

with test_tabs

test "the panel gives the time, the counts and the kinds of cheese" {
  tab = open_tab("/")
  expect tab.texts(css(".clock")) == ["Day 1, 07:00 · working hours"]
  expect tab.texts(css("dt")) == ["wheels", "places", "buried", "sold"]
  expect tab.texts(css("dd")) == ["{Cave().stock.wheels.size}", "211", "0", "0"]
  expect tab.texts(css(".legend li")) == [
    "Reblochon 2 days",
    "Gouda 3 days",
    "Raclette 4 days",
    "Mimolette 6 days",
    "Comté 8 days",
    "ripe",
    "buried",
    "waiting",
    "closed",
    "Keys: W A S D point, Shift drags, C clicks",
  ]
  expect caption(tab).starts_with("Drag in the rock to carve.")
}

test "each button has a tooltip that gives its key" {
  tab = open_tab("/")
  for (button, tip) in [
    ("Pause", "Stop the clock p"),
    ("1×", "A day in two minutes 1"),
    ("3×", "A day in 40 seconds 3"),
    ("8×", "A day in 15 seconds 8"),
    ("Fill in", "Give a gallery back to the rock f"),
    ("Extra batch", "Have the dairy make four more wheels b"),
    ("Surprise order", "Ask for the ripe cheese that's hardest to reach o"),
  ] {
    tab.hover(button)
    wait(1s)
    expect tab.texts(css("[role=tooltip]")) == [tip]
  }
}

// The first caption is the longest, and a reading's can be as long.
test "all of the caption shows, at any width" {
  set_time_limit(8m)
  tab = open_blank_tab()
  if each(true, false) { tab.add_touch_screen() }
  tab.visit("/")
  for width in 320..=1450 by 15 {
    tab.resize(width, 700)
    expect is_caption_whole(tab)
  }
}

test "all seven buttons show whole, in two rows at most, at any width" {
  set_time_limit(8m)
  tab = open_blank_tab()
  if each(true, false) { tab.add_touch_screen() }
  tab.visit("/")
  for width in 320..=1450 by 14 {
    tab.resize(width, 800)
    buttons = tab.bounding_boxes(css("footer button"))
    expect buttons.size == 7 and not tab.overflows_horizontally(css("footer"))
    expect not tab.overflows_horizontally(css("footer button"))

    // A row begins wherever a button is below the one before.
    var rows = 1
    for index, one in buttons {
      expect one.x >= 0.0 and one.x + one.width <= F64(width) and one.y + one.height <= 800.0
      expect not buttons[..index].any(other => one.overlaps(other))
      if index > 0 and one.y >= buttons[index - 1].y + buttons[index - 1].height { rows += 1 }
    }

    expect rows <= 2
  }
}

// ## Notices

test "a notice shows whole, and covers neither the title, the clock nor the counts" {
  set_time_limit(8m)
  tab = open_blank_tab()
  tab.resize(each(320, 390, 600, 720, 800, 1280), 800)
  tab.visit("/")
  tab.click("Surprise order")
  wait(1s)
  expect tab.is_visible(said.first_order)
  expect_notices_in_the_clear(tab)
}

// Keys that bring up some notices, what those include, and how far apart the widths to try are.
data Notices { keys: Text, count: Int, texts: List<Text>, step: Int }

// Three is the most that show at once. The lower window is a phone on its side.
test "several notices at once show whole and in the clear, at any width" {
  set_time_limit(8m)
  notices = each(
    Notices { keys: "o o o", count: 3, texts: [said.first_order], step: 8 },
    Notices { keys: "b b", count: 2, texts: [said.making("Reblochon"), said.still_busy], step: 24 },
    Notices {
      keys: "f s c b b b",
      count: 3,
      texts: [said.promising("Reblochon"), said.no_room],
      step: 12,
    },
  )
  (tab, height) = (open_blank_tab(), each(800, 360))
  tab.visit("/")
  press_keys(tab, notices.keys)
  wait(1s)
  expect tab.count(css(".toast")) == notices.count
  for text in notices.texts { expect tab.texts(css(".toast")).has("{text} ×") }
  for width in 320..=1400 by notices.step {
    tab.resize(width, height)
    expect_notices_in_the_clear(tab)
  }
}
