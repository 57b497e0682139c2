// Working the page by its keys.
import random
import test_tabs { BrowserTab, css, open_tab, wait }
import ../actions
import ../rules/cell { Cell }
import ../work/cave { Cave }
import ./helpers {
  brightness, buried, caption, color, hold_key, is_filling, look, middle_of, mouse, paused_cave,
  places, places_at_eight, press_keys, running_cave,
}
import ./said

with test_tabs

// ## The cursor

test "the keys alone can read a wheel's dates, order it, join two ends and carve" {
  set_time_limit(8m)
  tab = running_cave()

  // They start from the middle of the view, at (22, 7).
  press_keys(tab, "s")
  expect caption(tab).ends_with(", behind 8 wheels.")
  press_keys(tab, "c")
  expect caption(tab).ends_with("ordered, buried behind 8 wheels.")

  press_keys(tab, "d")
  expect caption(tab).starts_with("Join these ends")
  press_keys(tab, "c d d d d d d d s s s s s s s")
  look(tab)

  // The cursor.
  expect brightness(color(tab, 30.0, 15.0)) > brightness(color(tab, 30.0, 13.0)) + 200
  press_keys(tab, "shift+d shift+d shift+d shift+s")
  expect caption(tab) == "Carve a gallery for 4 wheels."
  press_keys(tab, "c")
  wait(3s)
  expect places(tab) == 216
}

table Step | across: Int | down: Int {
  w        | 0           | -1
  a        | -1          | 0
  s        | 0           | 1
  d        | 1           | 0
}

test "wherever the keys point or drag, the caption offers what it does to the pointer" {
  set_time_limit(8m)
  (tab, opening) = (paused_cave(), Cave())
  var rng = random.new(1)
  for _ in 0..20 {
    start = Cell(rng.between(4, 39), rng.between(6, 15))
    steps = List.filled_by(4, _ => Step.all[rng.below(Step.all.size)])

    // A drag that began on a gallery would pan the view.
    is_drag = opening.tunnels().is_uncut(start) and rng.chance(0.7)
    if is_drag {
      mouse.put_down(tab, middle_of(start))
    } else {
      mouse.move_to(tab, middle_of(start))
    }

    var at = start
    for step in steps {
      at = at.shifted(step.across, step.down)
      mouse.move_to(tab, middle_of(at))
    }

    by_pointer = caption(tab)
    tab.press("escape")
    if is_drag { mouse.let_go(tab) }

    mouse.move_to(tab, middle_of(start))
    for step in steps {
      tab.press(if is_drag { "shift+{step.name}" } else { "{step.name}" })
    }

    expect caption(tab) == by_pointer
    tab.press("escape")
  }
}

// ## The keys and the mouse together

test "moving the mouse rubs out a stroke that the keys began" {
  tab = open_tab("/")
  press_keys(tab, "shift+a shift+a")
  expect not caption(tab).starts_with("Drag in the rock")
  mouse.move_to(tab, :pixel(300, 5))
  expect caption(tab).starts_with("Drag in the rock")
}

test "C neither orders nor joins where only the mouse points" {
  set_time_limit(8m)
  tab = paused_cave()
  mouse.move_to(tab, :cell(22, 8))
  tab.press("c")
  expect caption(tab) == said.raclette and buried(tab) == 0
  mouse.move_to(tab, :cell(23, 8))
  expect caption(tab) == said.join_offer
  tab.press("c")
  expect places_at_eight(tab) == 211
}

test "with Fill in on, C marks or keeps the gallery that the mouse points at" {
  set_time_limit(8m)
  tab = paused_cave()
  mouse.move_to(tab, :cell(22, 8))
  press_keys(tab, "f c")
  expect caption(tab) == said.waiting_for("5 more wheels")
  tab.press("c")
  expect caption(tab) == said.nine_offered
}

test "the keys neither lengthen nor carve a stroke of the mouse" {
  set_time_limit(8m)
  tab = paused_cave()
  mouse.put_down(tab, :cell(30, 15))
  mouse.move_to(tab, :cell(33, 15))
  press_keys(tab, "shift+d c")
  expect caption(tab) == "Carve a gallery for 3 wheels."
  mouse.move_to(tab, :cell(34, 15))
  mouse.let_go(tab)
  expect places_at_eight(tab) == 215
}

test "the keys don't take a held click away from its wheel" {
  set_time_limit(8m)
  tab = paused_cave()
  mouse.put_down(tab, :cell(22, 8))
  press_keys(tab, "w w")
  mouse.let_go(tab)
  expect caption(tab) == said.raclette_ordered and buried(tab) == 1
}

// ## Held keys

test "held down, O makes one order, and F switches Fill in once" {
  tab = open_tab("/")
  hold_key(tab, "o", 30)
  expect tab.count(css(".toast")) == 1 and tab.is_visible(said.first_order) and buried(tab) == 3
  hold_key(tab, "f", 1)
  expect is_filling(tab)
}

test "held down, Shift and D go on with a stroke" {
  set_time_limit(8m)
  tab = paused_cave()
  mouse.move_to(tab, :cell(30, 15))
  tab.key_down("shift")
  hold_key(tab, "d", 2)
  tab.key_up("shift")
  expect caption(tab) == "Carve a gallery for 3 wheels."
}

// The cave is paused with Fill in on, and the keys' cursor is on a gallery, so that C would show
// too.
fn ready_for_any_key() -> BrowserTab {
  tab = open_tab("/")
  press_keys(tab, "p f s")
  tab
}

// It goes through the page's own list of keys, so it takes in any that's added later.
test "held down, a key does what one press does, unless it moves the cursor" {
  set_time_limit(8m)
  command = actions.commands[each(0..actions.commands.size)]
  (held, pressed) = (ready_for_any_key(), ready_for_any_key())
  expect caption(held).starts_with("Fill in this gallery")
  key = command.keys.strip_prefix("shift+") else command.keys
  if key != command.keys { held.key_down("shift") }
  hold_key(held, key, 3)
  for _ in 0..(if key is "w" | "a" | "s" | "d" { 4 } else { 1 }) { pressed.press(command.keys) }
  expect held.screen() == pressed.screen()
}

test "held down on a button, Enter or Space presses it once" {
  set_time_limit(8m)
  (key, button) = (each("enter", "space"), each("Surprise order", "Extra batch", "Fill in"))
  (held, clicked) = (open_tab("/"), open_tab("/"))
  held.focus(button)
  hold_key(held, key, 3)
  clicked.click(button)
  for shown in [".toast", "dd"] { expect held.texts(css(shown)) == clicked.texts(css(shown)) }
  expect is_filling(held) == is_filling(clicked)
}

test "held down, Escape doesn't call off a later click, and the arrows and + go on moving the view" {
  set_time_limit(8m)
  tab = paused_cave()
  mouse.move_to(tab, :cell(22, 8))
  tab.key_down("escape")
  tab.pointer_down()
  tab.key_repeat("escape")
  mouse.let_go(tab)
  tab.key_up("escape")
  expect buried(tab) == 1

  press_keys(tab, "+ + left left left")
  by_presses = caption(tab)
  tab.press("0")
  hold_key(tab, "+", 1)
  hold_key(tab, "left", 2)
  expect caption(tab) == by_presses and by_presses != said.raclette_ordered
}

// ## The keys after a button

test "the arrows still pan after a click on Pause" {
  set_time_limit(8m)
  tab = paused_cave()
  press_keys(tab, "+ up")
  if each(false, true) { tab.click("Pause") }
  tab.press("left")
  mouse.move_to(tab, :cell(22, 8))
  expect caption(tab) == "Raclette, ripe in 3 hours, due in 2 days, behind 5 wheels."
}

// What the mouse finds at two pixels, which tells one view from another.
fn view_of(tab: BrowserTab) -> List<Text> {
  var seen = List<Text>()
  for (x, y) in [(475.0, 266.0), (250.0, 190.0)] {
    mouse.move_to(tab, :pixel(x, y))
    seen.push(caption(tab))
  }

  seen
}

test "every key that moves the view does the same, whichever button has the focus" {
  set_time_limit(8m)
  (tab, ways) = (paused_cave(), ["+ left up", "+ + right down -"])
  var wanted = List<List<Text>>()
  for keys in ways {
    press_keys(tab, "0 {keys}")
    wanted.push(view_of(tab))
  }

  expect wanted[0] != wanted[1]
  buttons = tab.texts(css("footer button"))
  expect buttons.size == 7
  for button in buttons {
    tab.focus(button)
    for index, keys in ways {
      press_keys(tab, "0 {keys}")
      expect view_of(tab) == wanted[index] and tab.is_focused(button)
    }
  }
}

test "Tab, Enter and Space work the button that has the focus" {
  tab = open_tab("/")
  tab.click("8×")
  press_keys(tab, "left tab enter")
  expect is_filling(tab)
  press_keys(tab, "+ tab space")
  expect tab.is_visible(said.making("Reblochon"))
}
