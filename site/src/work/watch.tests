// Runs a cave, and watches every tick. It goes by the cells that things are in, and asks the rules
// nothing, so that it doesn't share their mistakes.
import ../rules/calendar
import ../rules/cell { Cell }
import ../rules/layout
import ../rules/stock { Stock }
import ../rules/tunnels { Lane, Tunnels }
import ./cave { Cave }

pub fn run(edit cave: Cave, ticks: Int) {
  for _ in 0..ticks {
    before = copy cave.stock
    cave.tick()
    watch_shuttles(cave)
    watch_wheels(cave)
    watch_comings_and_goings(before, cave.stock)
    watch_handling(before, cave)
    watch_closing(before, cave.stock)
    watch_filling(before.tunnels, cave)
  }
}

fn watch_shuttles(cave: Cave) {
  for one in cave.crew.shuttles {
    expect cave.crew.shuttles.count(other => other.at == one.at or other.from == one.at) == 1

    // A shuttle leaves by the door that it came in at, so no wheel may get between them.
    if one.state is :entering(lane, depth) | :leaving(lane, depth) {
      expect cave.tunnels().lanes[lane].cells[depth] == one.at
      expect not cave.tunnels().lanes[lane].cells[..depth].any(at => cave.stock.wheels.has(at))
    }

    if one.at == one.from { continue }
    expect one.at.is_beside(one.from)
    expect can_drive(cave.tunnels(), one.from, one.at)
      or is_along([one.bay, Cell(one.bay.x, layout.top)], one.from, one.at)
  }
}

const way_in = layout.chute + [layout.intake]
const way_out = [layout.outlet] + layout.hoist

fn watch_wheels(cave: Cave) {
  for at, wheel in cave.stock.wheels {
    is_on_ramp = layout.chute.has(at) or layout.hoist.has(at)
    expect wheel.is_shelved or is_on_ramp or cave.crew.shuttles.any(one => one.at == at)
    if wheel.from == at { continue }
    if wheel.is_shelved {
      expect cave.tunnels().lanes.any(lane => is_along(lane.cells, wheel.from, at))
    } else {
      // A carried wheel goes just where its shuttle does, so it keeps to the same passages.
      expect is_onward(way_in, wheel.from, at)
        or is_onward(way_out, wheel.from, at)
        or cave.crew.shuttles.any(one => one.from == wheel.from and one.at == at)
    }
  }
}

fn is_onward(way: [Cell], from: Cell, to: Cell) -> Bool {
  way.find(from) is some(step) and way.get(step + 1) == to
}

fn is_along(way: [Cell], from: Cell, to: Cell) -> Bool {
  is_onward(way, from, to) or is_onward(way, to, from)
}

fn can_drive(galleries: Tunnels, from: Cell, to: Cell) -> Bool {
  if layout.is_on_track(from) and layout.is_on_track(to) {
    return layout.track_distance(from, to) == 1
  }

  galleries.lanes.any(
    lane => is_along([lane.door, lane.cells[0]], from, to) or is_along(lane.cells, from, to)
  )
}

// Wheels appear only in the dairy, and vanish only from the shop, when they're ripe.
fn watch_comings_and_goings(before: Stock, after: Stock) {
  if after.received != before.received {
    expect after.received == before.received + 1
    expect after.wheels.get(way_in[0])?.id == before.received
  }

  if after.shipped != before.shipped {
    sold = before.wheels.get(way_out[way_out.size - 1]) else panic("nothing was in the shop")
    expect after.shipped == before.shipped + 1 and after.wheels.all((_, one) => one.id != sold.id)
    expect after.now - sold.cheese.made >= sold.cheese.kind.days_to_ripen * calendar.day
  }
}

// When each shelved wheel is due, by its cell.
type Dues = Map<Cell, Int>

// Several wheels may be lifted and set down in a tick, so each is judged in its shuttle's turn.
fn watch_handling(before: Stock, cave: Cave) {
  handled = cave.stock.wheels.values()
    .filter(wheel => wheel.is_shelved != (before.wheels.get(wheel.from)?.is_shelved else false))
  if handled.is_empty() { return }

  shelved = before.wheels.filter((_, wheel) => wheel.is_shelved)
  var dues: Dues = Map.of(shelved.map((at, wheel) => (at, wheel.cheese.due)), pair => pair)
  in_turn =
    handled.sorted_by(wheel => cave.crew.shuttles.find_where(one => one.at == wheel.from) else 0)
  for wheel in in_turn {
    expect cave.crew.shuttles.any(one => one.at == wheel.from)
    if wheel.is_shelved {
      expect is_fair(cave.tunnels(), dues, wheel.from, wheel.cheese.due)
      dues[wheel.from] = wheel.cheese.due
    } else {
      _ = dues.swap_remove(wheel.from)
    }
  }
}

fn is_fair(galleries: Tunnels, dues: Dues, at: Cell, due: Int) -> Bool {
  roomy = galleries.lanes.filter(
    lane => not galleries.is_closed(lane) and lane.cells.any(cell => not dues.has(cell))
  )
  chosen = roomy.first_where(lane => lane.cells[0] == at and not dues.has(at)) else return false
  is_harmless(galleries, dues, chosen, due)
    or not roomy.any(lane => is_harmless(galleries, dues, lane, due))
}

// Whether each sooner wheel in this lane can leave in its turn by some other door.
fn is_harmless(galleries: Tunnels, dues: Dues, lane: Lane, due: Int) -> Bool {
  lane.cells.all(at => {
    held = dues.get(at) else return true
    held >= due or galleries.lanes.any(other => {
      depth = other.cells.find(at) else return false
      other != lane and other.cells[..depth].all(ahead => (dues.get(ahead) else held) <= held)
    })
  })
}

// A gallery closes just when the wheels fit in those that are unmarked or were marked after it.
fn watch_closing(before: Stock, after: Stock) {
  // A wheel that the dairy has just made came too late to count.
  wheels = after.wheels.size - (after.received - before.received)
  for lane in before.tunnels.lanes {
    turn = lane.turn else continue
    was_closed = before.tunnels.is_closed(lane)
    expect after.tunnels.is_closed(lane) == (was_closed or fit_without(after.tunnels, turn, wheels))
  }
}

fn fit_without(galleries: Tunnels, turn: Int, wheels: Int) -> Bool {
  wheels <= most_with_room_to_dig(galleries.lanes.filter(lane => (lane.turn else turn + 1) > turn))
}

// A gallery goes whole, and just when it's closed and nothing is in it. The others lose nothing.
fn watch_filling(before: Tunnels, cave: Cave) {
  after = cave.tunnels()
  for lane in before.lanes {
    is_left = after.lanes.any(
      other => other.door == lane.door
        and other.cells.size >= lane.cells.size
        and other.cells[..lane.cells.size] == lane.cells
    )
    if not after.is_closed(lane) {
      expect is_left
      continue
    }

    expect is_left == lane.cells.any(at => is_occupied(cave, at))
    expect is_left or lane.cells.all(at => after.is_uncut(at))
  }
}

fn is_occupied(cave: Cave, cell: Cell) -> Bool {
  cave.crew.shuttles.any(one => one.at == cell or one.from == cell)
    or cave.stock.wheels.any((at, wheel) => at == cell or wheel.from == cell)
}

pub fn most_with_room_to_dig(lanes: [Lane]) -> Int {
  dead_ends = lanes.filter(lane => lane.twin is none).map(lane => Int(lane.cells.size)).sorted()
  two_longest = dead_ends[max(dead_ends.size - 2, 0)..].sum()
  longest = lanes.map(lane => Int(lane.cells.size)).max() else 0
  Set.of(lanes.flat_map(lane => lane.cells)).size - max(longest, two_longest)
}

// ## The watch's own tests

// Three galleries of two cells lie side by side, west of the track. The first two are joined.
fn neighbors() -> Tunnels {
  var galleries = Tunnels()
  for y in 4..=6 {
    expect galleries.cut_along([Cell(13, y), Cell(12, y), Cell(11, y)]) == 3
  }

  expect galleries.cut(Cell(11, 4), Cell(11, 5))
  galleries
}

test "the watch sees walls, and which way the track runs" {
  expect can_drive(neighbors(), Cell(11, 5), Cell(11, 4))
  expect can_drive(neighbors(), Cell(12, 6), Cell(13, 6))
  expect can_drive(neighbors(), Cell(13, 6), Cell(13, 7))
  expect not can_drive(neighbors(), Cell(13, 7), Cell(13, 6))
  expect not can_drive(neighbors(), Cell(12, 5), Cell(12, 4))
  expect not can_drive(neighbors(), Cell(11, 5), Cell(11, 6))
  expect not can_drive(neighbors(), Cell(13, 7), Cell(12, 7))
}

test "the watch sees a needless burial at either door of a joined gallery" {
  (north, south, dead_end) = (Cell(12, 4), Cell(12, 5), Cell(12, 6))
  var dues = Dues()
  (dues[Cell(11, 4)], dues[Cell(11, 5)]) = (3, 7)
  expect not is_fair(neighbors(), dues, north, 9) and is_fair(neighbors(), dues, south, 9)
  expect is_fair(neighbors(), dues, north, 3)

  (dues[Cell(11, 4)], dues[Cell(11, 5)]) = (7, 3)
  expect is_fair(neighbors(), dues, north, 9) and not is_fair(neighbors(), dues, south, 9)

  // The back of the queue is a harmless place, until the gallery is full.
  dues[Cell(11, 6)] = 1
  expect not is_fair(neighbors(), dues, dead_end, 9)
  dues[north] = 8
  expect not is_fair(neighbors(), dues, dead_end, 9)
  dues[south] = 2
  expect is_fair(neighbors(), dues, dead_end, 9)
}

test "the watch sees a wheel set down in a closed gallery, and doesn't count on one" {
  var galleries = neighbors(), dues = Dues()
  dues[Cell(11, 6)] = 1
  galleries.mark_or_keep(0)
  expect is_fair(galleries, dues, Cell(12, 5), 9) and not is_fair(galleries, dues, Cell(12, 6), 9)
  galleries.close(0)
  expect not is_fair(galleries, dues, Cell(12, 5), 9) and is_fair(galleries, dues, Cell(12, 6), 9)
}
