// The cave as a visitor first finds it.
import ../rules/calendar { day, hour }
import ../rules/cell { Cell }
import ../rules/cheese { Cheese }
import ../rules/layout { bottom, east, west }
import ../rules/stock { Stock }
import ../rules/tunnels { Tunnels }
import ./choice
import ./dairy

pub const time = 7 * hour

// Each gallery is its door, and then a letter for each step left, right, up or down.
const plans: List<(Cell, Text)> = [
  (Cell(west, 4), "lllulllllll"),
  (Cell(west, 6), "lllllulllll"),
  (Cell(west, 8), "lllllllullll"),
  (Cell(west, 10), "llllllllll"),
  (Cell(west, 12), "lllllllldll"),
  (Cell(west, 14), "llllldlllll"),
  (Cell(west, 16), "lldlllll"),
  (Cell(west, 4), "rrrrrrrr"),
  (Cell(east, 4), "lllllll"),
  (Cell(west, 6), "rrrrrr"),
  (Cell(east, 6), "lllllllll"),
  (Cell(west, 8), "rrrrrrrrr"),
  (Cell(east, 8), "llllll"),
  (Cell(west, 10), "rrrrrrr"),
  (Cell(east, 10), "llllllll"),
  (Cell(west, 12), "rrrrr"),
  (Cell(east, 12), "llllllllll"),
  (Cell(west, 14), "rrrrrrrr"),
  (Cell(east, 14), "lllllll"),
  (Cell(east, 4), "rrrrurrrrrr"),
  (Cell(east, 6), "rrrrrrurrrr"),
  (Cell(east, 8), "rrrrrrrrr"),
  (Cell(east, 10), "rrrdrrr"),
  (Cell(17, bottom), "ddrrrrrrr"),
]

pub fn galleries() -> Tunnels {
  var cave = Tunnels()
  for (door, steps) in plans {
    var at = door
    for letter in steps.chars {
      next = match letter {
        'l' => at.shifted(-1, 0)
        'r' => at.shifted(1, 0)
        'u' => at.shifted(0, -1)
        else => at.shifted(0, 1)
      }

      if not cave.cut(at, next) { panic("the opening galleries cross") }
      at = next
    }
  }

  cave
}

// All that the dairy has made lately and that isn't due yet, put where the shuttles would put it.
pub fn wheels(cave: Tunnels) -> Stock {
  claim result.has_room_to_dig()

  var stored = Stock(time, cave)
  (capacity, limit) = (cave.capacity(), dairy.most_wheels(cave))
  for tick in time - 10 * day..time {
    invariant identical(stored.tunnels.value, cave) and stored.wheels.size <= max(limit, 0)

    made = dairy.finished_at(tick, capacity) else continue
    if made.due >= time and stored.wheels.size < limit { put_away(edit stored, made) }
  }

  stored
}

fn put_away(edit stored: Stock, made: Cheese) {
  shelves = stored.shelves()
  lane =
    choice.best_lane(shelves, made.due, List.filled(shelves.size, 0)) else panic("the cave is full")
  depth = shelves[lane].dues.size - shelves[lane].held().size - 1
  is_stored =
    stored.receive(stored.tunnels.lanes[lane].cells[depth], made) and stored.shelve(lane, depth)
  if not is_stored { panic("the chosen place was refused") }
}

test "the cave opens well stocked, with every kind of cheese" {
  cave = galleries()
  stored = wheels(cave)
  expect cave.lanes.size == 24 and not cave.lanes.any(lane => lane.is_through())
  expect stored.wheels.size > cave.capacity() * 2 / 3
  expect cheese.Kind.all.all(kind => stored.wheels.any((_, wheel) => wheel.cheese.kind == kind))
  expect stored.wheels.all(
    (_, wheel) => wheel.is_shelved and wheel.cheese.due >= wheel.cheese.ripe_at()
  )
}
