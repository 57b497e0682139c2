import ../rules/calendar { hour }
import ../rules/cell { Cell }
import ../rules/cheese

fn run(edit cave: Cave, ticks: Int) {
  for _ in 0..ticks { cave.tick() }
}

fn ids_in(cave: Cave, lane: Int) -> List<Int?> {
  cave.tunnels.lanes[lane].cells.map(at => cave.stock.wheels.get(at)?.id)
}

// It has a gallery of `length` cells for each row, running west from the track. A row gives the
// days on which its wheels are due, from the back. They're all ripe.
fn small_cave(rows: [List<Int>], now: Int, length: Int = 4) -> Cave {
  var cave = Cave { tunnels: Tunnels(), stock: Stock(now) }
  for lane, row in rows {
    // The rule is shown only this gallery, so that it can be filled in any order.
    var alone = Tunnels()
    for depth in 0..length {
      (from, to) = (Cell(13 - depth, 4 + lane), Cell(12 - depth, 4 + lane))
      expect cave.tunnels.cut(from, to) and alone.cut(from, to)
    }

    for place, due_day in row {
      made = cheese.Cheese { kind: :gouda, made: -9 * calendar.day, due: due_day * calendar.day }
      expect cave.stock.receive(Cell(13 - length + place, 4 + lane), made)
      expect cave.stock.shelve(alone, 0, length - 1 - place)
    }
  }

  cave
}

test "wheels roll to the back of a lengthened gallery, in the same order" {
  var cave = small_cave([[9, 8]], 0, length: 2)
  expect cave.tunnels.cut(Cell(11, 4), Cell(11, 5)) and cave.tunnels.cut(Cell(11, 5), Cell(10, 5))
  run(edit cave, hour)
  expect ids_in(cave, 0) == [none, none, 1, 0]
}

test "wheels roll to the middle of a gallery that's open at both ends" {
  var cave = small_cave([[9, 8], []], 0)
  expect cave.tunnels.cut(Cell(9, 4), Cell(9, 5))
  run(edit cave, hour)
  expect ids_in(cave, 0) == [none, none, none, 1, 0, none, none, none]
}
