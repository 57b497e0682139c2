// Two galleries face each other across the middle of the loop, and their ends touch.
fn facing_pair() -> Tunnels {
  var tunnels = Tunnels()
  for x in 13..20 { expect tunnels.cut(Cell(x, 5), Cell(x + 1, 5)) }
  for x in reverse 22..=30 { expect tunnels.cut(Cell(x, 5), Cell(x - 1, 5)) }
  tunnels
}

test "joining two ends makes one gallery with two doors" {
  var tunnels = facing_pair()
  expect tunnels.lanes.map(lane => lane.cells.size) == [7, 9]
  expect tunnels.cut(Cell(20, 5), Cell(21, 5))
  expect tunnels.lanes[0].cells == List.filled_by(16, i => Cell(14 + i, 5))
  expect tunnels.lanes[1].cells == tunnels.lanes[0].cells.reversed()
  expect tunnels.capacity() == 16
}

test "a gallery can't branch, cross another or start in solid rock" {
  var tunnels = facing_pair()
  expect not tunnels.cut(Cell(16, 5), Cell(16, 6))
  expect not tunnels.cut(Cell(5, 5), Cell(6, 5))
  expect tunnels.cut(Cell(16, 2), Cell(16, 3)) and tunnels.cut(Cell(16, 3), Cell(16, 4))
  expect not tunnels.cut(Cell(16, 4), Cell(16, 5))
}

test "a gallery that comes back to the track gets a second door" {
  var tunnels = Tunnels()
  for x in 13..30 { expect tunnels.cut(Cell(x, 5), Cell(x + 1, 5)) }
  expect tunnels.lanes.map(lane => lane.door) == [Cell(13, 5), Cell(30, 5)]
  expect tunnels.lanes.all(lane => lane.is_through())
}

test "a dead end stops at sixteen cells" {
  var tunnels = Tunnels()
  for x in 13..29 { expect tunnels.cut(Cell(x, 5), Cell(x + 1, 5)) }
  expect not tunnels.cut(Cell(29, 5), Cell(29, 6))
}

table Heading | across: Int | down: Int {
  north       | 0           | -1
  south       | 0           | 1
  east        | 1           | 0
  west        | -1          | 0
}

test "however the rock is cut, only twins share a cell" (walks: List<(u8, List<Heading>)>) {
  var tunnels = Tunnels()
  for (row, headings) in walks {
    var at = Cell(layout.west, 2 + Int(row) % 4)
    for heading in headings {
      next = at.shifted(heading.across, heading.down)
      if tunnels.cut(at, next) { at = next }
    }
  }

  expect Set.of(tunnels.lanes.flat_map(lane => lane.cells)).size == tunnels.capacity()
  for number, lane in tunnels.lanes {
    twin = lane.twin else continue
    expect tunnels.lanes[twin].twin == number
    expect tunnels.lanes[twin].cells == lane.cells.reversed()
  }
}

test "a marked gallery can't be lengthened, joined or given a second door, until it's kept" {
  var tunnels = facing_pair()
  expect tunnels.cut_along([Cell(30, 7), Cell(31, 7), Cell(31, 8)]) == 3
  (lane, from, to) = each(
    (0, Cell(20, 5), Cell(20, 6)),
    (0, Cell(20, 5), Cell(21, 5)),
    (0, Cell(21, 5), Cell(20, 5)),
    (2, Cell(31, 8), Cell(30, 8)),
  )
  tunnels.mark_or_keep(lane)
  expect not tunnels.cut(from, to)
  tunnels.mark_or_keep(lane)
  expect tunnels.cut(from, to)
}

test "a joined gallery is marked and kept as one, by either lane" {
  var tunnels = facing_pair()
  expect tunnels.cut(Cell(20, 5), Cell(21, 5))
  tunnels.mark_or_keep(each(0, 1))
  expect tunnels.capacity() == 16 and tunnels.unmarked_capacity() == 0
  tunnels.mark_or_keep(each(0, 1))
  expect tunnels.unmarked_capacity() == 16
}

test "filling a gallery in leaves the others as they were, and its rock can be cut again" {
  routes: List<List<Cell>> = [
    [Cell(13, 4), Cell(12, 4)],
    [Cell(13, 8), Cell(12, 8)],
    [Cell(13, 6), Cell(12, 6), Cell(11, 6)],
    [Cell(13, 5), Cell(12, 5), Cell(12, 4)],
    [Cell(13, 9), Cell(12, 9), Cell(12, 8)],
  ]
  lane = each(0..5)
  var tunnels = Tunnels()
  for route in routes { expect tunnels.cut_along(route) == route.size }
  ways = List.filled_by(5, number => tunnels.with_doors(number))
  tunnels.mark_or_keep(lane)
  tunnels.close(0)
  tunnels.fill(lane)
  expect List.filled_by(tunnels.lanes.size, number => tunnels.with_doors(number))
    == ways.filter(way => not way.has(ways[lane][1]))
  expect tunnels.capacity() == 4 and tunnels.cut_along(ways[lane]) == ways[lane].size
}
