// The scene as it runs by itself, and the GPU that draws it.
import test_tabs { css, open_tab, wait }
import ../work/cave { Cave }
import ./helpers { brightness, color, has_shuttle, is_red, is_teal, look, running_cave, sold }

with test_tabs

test "the first screen has a sky, a village, and a track and galleries in the rock" {
  set_time_limit(8m)
  tab = running_cave()
  look(tab)
  (sky, meadow, rock) = (color(tab, 17.0, -5.8), color(tab, 15.0, -0.7), color(tab, 35.0, 15.0))
  expect sky.b > sky.r and sky.b > 120
  expect meadow.g > meadow.b + 30
  expect is_red(color(tab, 5.0, -3.33))                               // The dairy's roof.
  expect color(tab, 37.45, -2.5).r > color(tab, 37.45, -2.5).b + 150  // The shop's sign.
  expect color(tab, 17.2, -1.06).r > color(tab, 17.2, -1.06).g        // A cow.
  expect brightness(color(tab, 17.0, 17.0)) < brightness(rock)
  expect brightness(color(tab, 30.64, 8.3)) + 40 < brightness(color(tab, 30.64, 8.8))  // A doorway.
  expect brightness(color(tab, 22.0, 16.21)) > brightness(color(tab, 22.0, 16.0)) + 60
}

test "night falls, and the dairy's windows light up" {
  set_time_limit(8m)
  tab = running_cave()
  tab.click("8×")
  wait(10s)
  look(tab)
  expect brightness(color(tab, 17.0, -5.8)) < 180
  expect color(tab, 6.1, -1.15).r > 230

  // The cave dims too, except where the wheels light it.
  (near, far) = (color(tab, 18.0, 7.0), color(tab, 39.0, 16.0))
  expect brightness(far) < 130 and near.r > far.r + 40
}

test "the page says so if there's no GPU" {
  tab = open_tab("/")
  wait(100ms)
  expect tab.is_visible("This page needs WebGPU.")
}

test "each wheel is drawn in its place, pale when it's young, and colored and sealed when it's ripe" {
  set_time_limit(8m)
  (tab, opening) = (running_cave(), Cave())
  look(tab)
  now = opening.stock.now
  for at in opening.tunnels().lanes.flat_map(lane => lane.cells) {
    (x, y) = (F64(at.x), F64(at.y))
    rind = color(tab, x - 0.2, y - 0.1)
    expect (rind.r > 125) == opening.stock.wheels.has(at)
    one = opening.stock.shelved_at(at) else continue
    seal = color(tab, x, y)
    expect (seal.g > seal.r) == one.is_ripe(now)
    if (now - one.made) * 4 < one.ripe_at() - one.made { expect rind.b > 130 }
    if one.is_ripe(now) {
      expect rind.b < 120 and (rind.g * 2 < rind.r) == (one.kind == :mimolette)
    }
  }
}

test "the shuttles leave their bays for the morning's work" {
  set_time_limit(8m)
  tab = running_cave()
  look(tab)
  expect has_shuttle(tab, 27.0, 1.0)
  wait(25s)
  look(tab)
  expect not has_shuttle(tab, 27.0, 1.0)

  // Wherever they've got to, some are on the rails along the top or down the west shaft.
  steps = List.filled_by(40, step => F64(step) * 0.35)
  expect steps.any(
    step => has_shuttle(tab, 13.0, 2.0 + step) or is_teal(color(tab, 14.0 + step, 2.41))
  )
}

test "the clock pauses and races, and the cave outlasts the loss of the GPU" {
  set_time_limit(8m)
  tab = running_cave()
  look(tab)
  tab.click("Pause")
  wait(10s)
  expect tab.texts(css(".clock")) == ["Day 1, 07:00 · working hours"]
  tab.press("8")
  wait(5s)
  tab.press("p")
  expect sold(tab) != 0

  tab.lose_gpu()
  wait(10s)
  look(tab)
  expect tab.texts(css(".clock")) == ["Day 1, 15:00 · working hours"]
  expect is_red(color(tab, 5.0, -3.33))
}
