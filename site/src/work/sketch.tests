import random
import ./opening

fn route_of(points: [Cell]) -> List<Cell> { route_in(opening.galleries(), points) }

fn route_in(galleries: Tunnels, points: [Cell]) -> List<Cell> {
  var sketch = Sketch.start(galleries, points[0]) else return []
  for point in points { sketch.extend(point) }
  sketch.route()
}

fn row(y: Int, from: Int, to: Int) -> List<Cell> {
  List.filled_by(to - from + 1, i => Cell(from + i, y))
}

test "a stroke is carved from the track, whichever way it's drawn and even if it falls short" {
  expect route_of([Cell(30, 14), Cell(36, 14)]) == row(14, 30, 36)
  expect route_of([Cell(36, 14), Cell(30, 14)]) == row(14, 30, 36)
  expect route_of([Cell(36, 14), Cell(32, 14)]) == row(14, 30, 36)
  expect route_of([Cell(32, 14)]) == row(14, 30, 32)
}

test "a touch on the wall between two ends joins them" {
  expect route_of([Cell(22, 4)]) == row(4, 21, 23)
  expect route_of([Cell(21, 4), Cell(26, 4)]) == row(4, 21, 23)
}

test "going back rubs a stroke out" {
  expect route_of([Cell(30, 14), Cell(36, 14), Cell(33, 14)]) == row(14, 30, 33)
}

test "a stroke stops at another gallery's side, at the edge and at the longest length" {
  expect route_of([Cell(30, 13), Cell(32, 13), Cell(32, 5)]).last() == Cell(32, 11)
  expect route_of([Cell(30, 14), Cell(99, 14)]).last() == Cell(43, 14)
  expect route_of([Cell(30, 14), Cell(43, 14), Cell(43, 19)]).last() == Cell(43, 17)
}

test "a stroke is too long just when it asks for a dead end of more than 16 cells" {
  (cut_already, length) = (each(0..=16), each(16, 17, 18))
  way = (row(14, 30, 43) + List.filled_by(5, i => Cell(43, 15 + i)))[..length + 1]
  var galleries = Tunnels()
  _ = galleries.cut_along(way[..cut_already + 1])
  stroke: List<Cell> = each(way[cut_already..], way[cut_already..].reversed())
  var sketch = Sketch.start(galleries, stroke[0]) else panic("it starts in rock or at an opening")
  for point in stroke { sketch.extend(point) }
  expect sketch.route() == way[cut_already..17]
  expect sketch.is_too_long() == (length > 16)
}

test "nothing starts in the sky or halfway along a gallery" {
  expect route_of([Cell(20, -3)]).is_empty() and route_of([Cell(16, 4)]).is_empty()
}

// The opening cave, with more carved along each of these routes.
fn carved(routes: [List<Cell>]) -> Tunnels {
  var galleries = opening.galleries()
  for route in routes { expect galleries.cut_along(route) == route.size }
  galleries
}

test "a dead end that's beside the track can be opened by a drag from the track" {
  galleries = carved([[Cell(24, 18), Cell(24, 17)]])
  expect route_in(galleries, [Cell(24, 16), Cell(24, 17)]) == [Cell(24, 17), Cell(24, 16)]
}

test "a long dead end can be carved back to the track, though it couldn't grow that far" {
  galleries = carved([[Cell(24, 18)] + row(18, 25, 31)])
  expect route_in(galleries, [Cell(31, 18), Cell(31, 16), Cell(30, 16)]).size == 4
}

test "a click between two ends joins them, though the track or a third end is beside it too" {
  beside_track = carved([[Cell(30, 12), Cell(31, 12)], [Cell(30, 14), Cell(31, 14)]])
  expect route_in(beside_track, [Cell(31, 13)]) == [Cell(31, 12), Cell(31, 13), Cell(31, 14)]

  beside_third = carved([row(12, 30, 32), row(13, 30, 31), row(14, 30, 32)])
  expect route_in(beside_third, [Cell(32, 13)]) == [Cell(32, 12), Cell(32, 13), Cell(32, 14)]
}

// Each lane's length, and whether it's joined, once two ends meet at a corner and this is drawn.
fn lanes_after(points: [Cell]) -> List<(Int, Bool)> {
  var galleries = carved([row(14, 30, 34), row(15, 30, 35)])
  _ = galleries.cut_along(route_in(galleries, points))
  galleries.lanes[24..].map(lane => (Int(lane.cells.size), lane.is_through()))
}

test "a click between two ends that meet at a corner joins them, and a drag there doesn't" {
  expect lanes_after([Cell(35, 14)]) == [(10, true), (10, true)]
  expect lanes_after([Cell(34, 14), Cell(35, 14)]) == [(5, false), (5, false)]
  expect lanes_after([Cell(35, 14), Cell(34, 14)]) == [(5, false), (5, false)]
  expect lanes_after([Cell(35, 14), Cell(38, 14), Cell(35, 14)]) == [(5, false), (5, false)]
}

test "ends that touch are joined by a drag" {
  galleries = carved([row(14, 30, 35), row(15, 30, 35)])
  expect route_in(galleries, [Cell(35, 14), Cell(35, 15)]) == [Cell(35, 14), Cell(35, 15)]
}

// A way from the track or a dead end, through the rock, that stops if it comes to either again.
fn wander(galleries: Tunnels, edit rng: random.Rng) -> List<Cell> {
  ends = galleries.lanes.filter(lane => not lane.is_through()).filter_map(lane => lane.cells.last())
  door = Cell([layout.west, layout.east][rng.below(2)], rng.between(layout.top, layout.bottom))
  var way: List<Cell> = [if rng.chance(0.3) { door } else { ends[rng.below(ends.size)] }]
  for _ in 0..rng.between(1, 9) {
    onward = way[way.size - 1].neighbors()
      .filter(at => galleries.is_uncut(at) or ends.has(at) or layout.is_on_track(at))
      .filter(at => not way.has(at))
    if onward.is_empty() { break }
    way.push(onward[rng.below(onward.size)])
    if not galleries.is_uncut(way[way.size - 1]) { break }
  }

  way
}

fn random_galleries(edit rng: random.Rng) -> Tunnels {
  var galleries = opening.galleries()
  for _ in 0..rng.below(60) {
    way = wander(galleries, edit rng)
    _ = galleries.cut_along(way[..way.size - 1])
  }

  galleries
}

fn can_cut(galleries: Tunnels, way: [Cell]) -> Bool {
  var trial = copy galleries
  trial.cut_along(way) == way.size
}

test "a stroke that could be cut from either of its ends is carved in full" {
  var rng = random.new(each(0..100))
  galleries = random_galleries(edit rng)
  for _ in 0..40 {
    way = wander(galleries, edit rng)
    if can_cut(galleries, way) or can_cut(galleries, way.reversed()) {
      route = route_in(galleries, way)
      expect can_cut(galleries, route) and way.all(at => route.has(at))
    }
  }
}

test "a click beside two ends that could be joined joins them, and opposite ones come first" {
  var rng = random.new(each(0..100))
  galleries = random_galleries(edit rng)
  for x in 0..layout.width {
    for y in 0..layout.depth {
      at = Cell(x, y)
      ends = at.neighbors().filter(end => galleries.dead_end_at(end) is not none)
      joins = ends
        .flat_map(one => ends.map(other => [one, at][..] + [other]))
        .filter(way => way[0] != way[2] and can_cut(galleries, way))
      if joins.is_empty() { continue }
      straight = joins.filter(way => way[0].x == way[2].x or way[0].y == way[2].y)
      route = route_in(galleries, [at])
      expect joins.has(route) and (straight.is_empty() or straight.has(route))
    }
  }
}

test "no stroke starts from a marked gallery's end, or joins it" {
  var galleries = opening.galleries()
  galleries.mark_or_keep(galleries.lane_at(Cell(22, 8)) else panic("it's in the opening cave"))
  expect route_in(galleries, [Cell(22, 8), Cell(22, 7)]).is_empty()
  expect route_in(galleries, [Cell(23, 8)]) == [Cell(24, 8), Cell(23, 8)]
  expect route_in(galleries, [Cell(24, 8), Cell(22, 8)]) == [Cell(24, 8), Cell(23, 8)]
}
