// The helpers of the page's tests. They open the cave, work it as a visitor would, and read back
// its words and its picture.
import math
import test_tabs { BrowserTab, TestColor, becomes_true, css, open_blank_tab, wait }
import ../rules/cell { Cell }

// ## Opening the cave

// A test that needs neither the clock nor the picture can use `open_tab` instead, which has no GPU.

pub data Screen { width: Int, height: Int, has_touch: Bool = false }

const desktop = Screen { width: 920, height: 600 }

pub fn phone(width: Int = 390) -> Screen { Screen { width, height: 800, has_touch: true } }

// The opening cave, with its clock running at 1×.
pub fn running_cave(screen: Screen = desktop) -> BrowserTab {
  tab = visit(screen)
  wait(two_frames)
  tab
}

// The opening cave, paused at once.
pub fn paused_cave(screen: Screen = desktop) -> BrowserTab {
  tab = visit(screen)
  tab.press("p")
  wait(two_frames)
  tab
}

const two_frames = 400ms

// The tab draws only when a test looks, since its GPU is slow.
fn visit(screen: Screen) -> BrowserTab {
  tab = open_blank_tab()
  tab.add_gpu()
  if screen.has_touch { tab.add_touch_screen() }
  tab.resize(screen.width, screen.height)
  tab.set_frame_rate(5)
  tab.set_gpu_drawing(false)
  tab.visit("/")
  tab
}

// ## The mouse and fingers

// A place on the canvas, across and down. Cells may be given in fractions.
pub type Spot = cell(F64, F64) | pixel(F64, F64)

pub fn middle_of(at: Cell) -> Spot { :cell(F64(at.x), F64(at.y)) }

// The canvas shows 46 by 26.5 cells around (21.5, 6.75), and an upright phone starts closer in. A
// cell is taken to be where it was at first, even if the view has moved since.
pub fn pixel_of(tab: BrowserTab, spot: Spot) -> (F64, F64) {
  match spot {
    :pixel(x, y) => (x, y)
    :cell(x, y) => {
      frame = tab.bounding_box(css("canvas"))
      zoom = (1.4 * frame.height / frame.width).clamp(1.0, 2.2)
      scale = zoom * min(frame.width / 46.0, frame.height / 26.5)
      (frame.width / 2.0 + (x - 21.5) * scale, frame.height / 2.0 + (y - 6.75) * scale)
    }
  }
}

pub type Pointer = mouse | finger(number: Int)

pub const mouse = Pointer.mouse
pub const finger = Pointer.finger(1)
pub const second_finger = Pointer.finger(2)

// A finger has to be down already.
pub fn Pointer.move_to(self, tab: BrowserTab, spot: Spot) {
  (x, y) = pixel_of(tab, spot)
  match self {
    :mouse => tab.point_at(css("canvas"), x, y)
    :finger(number) => tab.finger_move(css("canvas"), x, y, finger: number)
  }
}

pub fn Pointer.put_down(self, tab: BrowserTab, spot: Spot) {
  (x, y) = pixel_of(tab, spot)
  match self {
    :mouse => {
      tab.point_at(css("canvas"), x, y)
      tab.pointer_down()
    }
    :finger(number) => tab.finger_down(css("canvas"), x, y, finger: number)
  }
}

pub fn Pointer.let_go(self, tab: BrowserTab) {
  match self {
    :mouse => tab.pointer_up()
    :finger(number) => tab.finger_up(finger: number)
  }
}

// For a finger, that's a tap.
pub fn Pointer.click(self, tab: BrowserTab, spot: Spot) {
  @put_down(tab, spot)
  @let_go(tab)
}

pub fn Pointer.drag(self, tab: BrowserTab, from: Spot, to: Spot) {
  @put_down(tab, from)
  @move_to(tab, to)
  @let_go(tab)
}

// Clicks the mouse without moving it at all.
pub fn click_in_place(tab: BrowserTab) {
  tab.pointer_down()
  tab.pointer_up()
}

// ## The keys

pub fn press_keys(tab: BrowserTab, keys: Str) {
  for key in keys.words() { tab.press(key) }
}

pub fn hold_key(tab: BrowserTab, key: Str, repeats: Int) {
  tab.key_down(key)
  for _ in 0..repeats { tab.key_repeat(key) }
  tab.key_up(key)
}

pub fn set_filling(tab: BrowserTab, is_on: Bool) {
  if is_filling(tab) != is_on { tab.press("f") }
}

// ## The clock

// Runs the clock until it shows this day and hour, and pauses it again.
pub fn run_to(tab: BrowserTab, pace: Str, time: Str) {
  tab.press(pace)
  expect becomes_true(1m, () => tab.texts(css(".clock"))[0].starts_with(time))
  tab.press("p")
}

// Runs the clock a frame at a time, and pauses it again. A day is 75 frames.
pub fn race_until(tab: BrowserTab, days: Int, is_done: fn() -> Bool) {
  tab.press("8")
  for _ in 0..days * 75 {
    if is_done() { break }
    wait(200ms)
  }

  tab.press("p")
  expect is_done()
}

// By then, a short stroke has been drilled.
pub fn places_at_eight(tab: BrowserTab) -> Int {
  run_to(tab, "1", "Day 1, 08:00")
  places(tab)
}

// ## Reading the page

pub fn caption(tab: BrowserTab) -> Text { tab.texts(css(".caption")).join("") }

pub fn wheels(tab: BrowserTab) -> Int { count_of(tab, "wheels") }

pub fn places(tab: BrowserTab) -> Int { count_of(tab, "places") }

pub fn buried(tab: BrowserTab) -> Int { count_of(tab, "buried") }

pub fn sold(tab: BrowserTab) -> Int { count_of(tab, "sold") }

fn count_of(tab: BrowserTab, name: Str) -> Int {
  index = tab.texts(css("dt")).find(name) else panic("there's no such count")
  tab.texts(css("dd"))[index].to_int() else panic("it isn't a number")
}

pub fn is_filling(tab: BrowserTab) -> Bool { tab.attribute("Fill in", "aria-pressed") == "true" }

pub fn is_caption_whole(tab: BrowserTab) -> Bool {
  (box, text) = (tab.bounding_box(css(".caption")), tab.bounding_box(css(".caption span")))
  text.y + text.height <= box.y + box.height
}

// Each notice shows whole, and covers neither the title, the clock nor the counts.
pub fn expect_notices_in_the_clear(tab: BrowserTab) {
  page = tab.bounding_box(css("main"))
  in_sight = tab.bounding_boxes(css("h1, .clock, dt, dd"))
  expect in_sight.size == 10 and not tab.overflows_horizontally(css(".toast"))
  for notice in tab.bounding_boxes(css(".toast")) {
    expect not in_sight.any(other => notice.overlaps(other))
    expect notice.x >= 0.0 and notice.x + notice.width <= page.width
    expect notice.y >= 0.0 and notice.y + notice.height <= page.height
  }
}

// ## Looking at the picture

// Draws the picture. The helpers below see it as it was then, and take places in cells.
pub fn look(tab: BrowserTab) {
  tab.set_gpu_drawing(true)
  wait(two_frames)
  tab.set_gpu_drawing(false)
}

pub fn color(tab: BrowserTab, x: F64, y: F64) -> TestColor {
  (left, top) = pixel_of(tab, :cell(x, y))
  tab.color_at(css("canvas"), left, top)
}

pub fn is_teal(seen: TestColor) -> Bool { seen.b > seen.r + 25 and seen.g > seen.r + 25 }

pub fn is_red(seen: TestColor) -> Bool { seen.r > 120 and seen.r > seen.g * 2 }

pub fn brightness(seen: TestColor) -> Int { seen.r + seen.g + seen.b }

// A shuttle's enamel shows at its top left corner, even when it's carrying a wheel.
pub fn has_shuttle(tab: BrowserTab, x: F64, y: F64) -> Bool {
  is_teal(color(tab, x - 0.39, y - 0.21))
}

// On a phone the ring is about a pixel thick, so this looks all the way round it.
pub fn is_ringed(tab: BrowserTab, x: F64, y: F64) -> Bool {
  angles = List.filled_by(12, step => F64(step) * math.tau / 12.0)
  angles.count(angle => {
    seen = color(tab, x + 0.47 * angle.cos(), y + 0.47 * angle.sin())
    seen.r > 150 and seen.b > 150
  }) > 6
}

pub fn is_outlined(tab: BrowserTab, x: F64, y: F64) -> Bool {
  [0.54, 0.6].any(out => edge_of(tab, x, y, out).all(seen => seen.g > 180 and seen.b > 180))
}

// A waiting gallery has a broken violet edge, and a closed one a whole crimson one.
pub fn stage_shown(tab: BrowserTab, x: F64, y: F64) -> Str {
  edge = edge_of(tab, x, y, 0.45)
  if edge.all(seen => seen.r > 170 and seen.b > seen.g + 15) { return "closed" }
  if edge.any(seen => seen.b > 170 and seen.b > seen.r) { "waiting" } else { "plain" }
}

// The colors along the top edge of a gallery, over one cell. `out` is how far from its middle.
fn edge_of(tab: BrowserTab, x: F64, y: F64, out: F64) -> List<TestColor> {
  List.filled_by(10, step => color(tab, x - 0.5 + F64(step) / 10.0, y - out))
}

// Whether a place is about as light as the rock just above it. A hollow is far darker.
pub fn is_plain_rock(tab: BrowserTab, x: F64, y: F64) -> Bool {
  (here, above) = (brightness(color(tab, x, y)), brightness(color(tab, x, y - 0.6)))
  here * 4 > above * 3 and here * 3 < above * 4
}
