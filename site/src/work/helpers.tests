// The helpers of cave.tests. They build galleries, ask about a cave, run it and meddle with it.
import random
import ../rules/calendar { day, hour }
import ../rules/cell { Cell }
import ../rules/cheese
import ../rules/layout
import ../rules/stock { Stock }
import ../rules/tunnels { Tunnels }
import ./cave { Cave }
import ./opening
import ./sketch { Sketch }
import ./watch { run }

// ## Building galleries

// A Cave claims to have room to dig, which one that's half built may lack. So galleries are cut and
// stocked in a Stock, and only the finished one goes into a Cave.

// It has a gallery of `length` cells for each row, running west from the track. A row gives the
// days on which its wheels are due, from the back. They're all ripe.
pub fn small_stock(rows: [List<Int>], now: Int, length: Int) -> Stock {
  var stored = Stock(now, Tunnels())
  for lane, row in rows {
    add_gallery(edit stored, List.filled_by(length + 1, depth => Cell(13 - depth, 4 + lane)), row)
  }

  stored
}

// Some of the opening cave's galleries at 19:00, joined and filled at random. Nothing is due for
// 50 days.
pub fn random_stock(seed: Int) -> Stock {
  var stored = Stock(19 * hour, Tunnels()), rng = random.new(seed)
  (tenths_cut, fullest, spread) = (rng.between(1, 10), rng.between(2, 10), rng.between(1, 8))
  for lane in opening.galleries().lanes {
    if rng.below(10) >= tenths_cut { continue }
    count = min(rng.between(0, fullest), lane.cells.size)
    row = List.filled_by(count, _ => 50 + rng.below(spread))
    add_gallery(edit stored, [lane.door] + lane.cells, row)
  }

  for wall in walls {
    if rng.chance(0.5) { click_rock(edit stored, wall) }
  }

  stored
}

// A few short galleries with their doors side by side, where the shuttles compete for the places.
pub fn cramped_stock(seed: Int) -> Stock {
  var rng = random.new(seed)
  length = rng.between(1, 7)
  rows = List.filled_by(
    rng.between(2, 9),
    _ => List.filled_by(min(rng.below(length + 3), length), _ => 50 + rng.below(6)),
  )
  var stored = small_stock(rows, 19 * hour, length)
  for y in 4..3 + rows.size {
    if rng.chance(0.4) {
      _ = stored.cut(Cell(13 - length, y), Cell(13 - length, y + 1))
    }
  }

  stored
}

// All of the opening cave's galleries, full to their doors but for three. Some are joined.
pub fn packed_stock(seed: Int) -> Stock {
  var stored = Stock(19 * hour, Tunnels()), rng = random.new(seed)
  lanes = opening.galleries().lanes
  first_roomy = rng.below(lanes.size - 2)
  for number, lane in lanes {
    count = if first_roomy <= number < first_roomy + 3 {
      rng.between(1, 4)
    } else {
      lane.cells.size
    }

    add_gallery(
      edit stored,
      [lane.door] + lane.cells,
      List.filled_by(count, _ => 50 + rng.below(6)),
    )
  }

  for wall in walls {
    if rng.chance(0.2) { click_rock(edit stored, wall) }
  }

  stored
}

// `route` begins with the door.
pub fn add_gallery(edit stored: Stock, route: [Cell], row: [Int]) {
  cut_at_once(edit stored, route)
  for place, due_day in row {
    made = cheese.Cheese { kind: :gouda, made: -9 * day, due: due_day * day }
    stock.plant(edit stored, route[route.size - 1 - place], made)
  }
}

pub fn cut_at_once(edit stored: Stock, route: [Cell]) {
  for step in 1..route.size { expect stored.cut(route[step - 1], route[step]) }
}

// Closes the gallery of a lane, though the cave may be too small for a mark.
pub fn close_at_once(edit stored: Stock, lane: Int) {
  stored.mark_or_keep(lane)
  stored.close_galleries()
  expect stored.tunnels.is_closed(stored.tunnels.lanes[lane])
}

fn click_rock(edit stored: Stock, at: Cell) {
  if stored.tunnels.is_uncut(at) and Sketch.start(stored.tunnels, at) is some(drawn) {
    cut_at_once(edit stored, drawn.route())
  }
}

// The walls between the facing pairs of galleries inside the track.
const walls = [Cell(22, 4), Cell(20, 6), Cell(23, 8), Cell(21, 10), Cell(19, 12), Cell(22, 14)]

pub fn join_facing_pairs(edit stored: Stock) {
  for wall in walls { click_rock(edit stored, wall) }
  expect stored.tunnels.lanes.count(lane => lane.is_through()) == 12
}

// Leaves the walls standing.
pub fn carve_everywhere(edit stored: Stock) {
  for x in 0..layout.width / 2 {
    for y in 0..layout.depth {
      for at in [Cell(x, y), Cell(layout.width - 1 - x, y)] {
        if not walls.has(at) { click_rock(edit stored, at) }
      }
    }
  }

  expect stored.tunnels.capacity() >= 600
}

// The seven galleries west of the track, and five of those inside it.
pub const twelve =
  List.filled_by(7, row => Cell(12, 4 + 2 * row)) + List.filled_by(5, row => Cell(14, 4 + 2 * row))

// ## Asking about a cave

pub fn places(cave: Cave) -> Int { cave.tunnels().capacity() }

// A joined gallery goes by the first of its two lanes.
pub fn gallery_at(cave: Cave, at: Cell) -> Int {
  cave.tunnels().lanes.find_where(lane => lane.cells.has(at)) else panic("in no gallery")
}

pub fn is_marked(cave: Cave, at: Cell) -> Bool {
  cave.tunnels().lanes[gallery_at(cave, at)].is_marked()
}

pub fn is_closed(cave: Cave, at: Cell) -> Bool {
  cave.tunnels().is_closed(cave.tunnels().lanes[gallery_at(cave, at)])
}

pub fn ids_in(cave: Cave, lane: Int) -> List<Int?> {
  cave.tunnels().lanes[lane].cells.map(at => cave.stock.wheels.get(at)?.id)
}

// The days on which each lane's wheels are due, from the back.
pub fn due_days(cave: Cave) -> List<List<Int>> {
  cave.stock.shelves().map(seen => seen.held().reversed().map(due => due / day))
}

pub fn wheels_in(cave: Cave, cells: [Cell]) -> Int {
  cells.count(at => cave.stock.shelved_at(at) is not none)
}

pub fn wheel_by_id(cave: Cave, id: Int) -> stock.Wheel? {
  cave.stock.wheels.values().first_where(wheel => wheel.id == id)
}

pub fn has_lifted_wheel(cave: Cave) -> Bool {
  cave.stock.wheels.any((_, wheel) => not wheel.is_shelved)
}

pub fn is_asleep(cave: Cave) -> Bool { cave.crew.shuttles.all(one => one.at == one.bay) }

// How many later wheels stand between a buried one and a door, and how many galleries are in use.
pub fn disorder(cave: Cave) -> (Int, Int) {
  var in_the_way = 0
  for seen in cave.stock.shelves() {
    for depth, held in seen.dues {
      if held is some(due) and seen.is_buried(depth) {
        in_the_way += seen.dues[..depth].count(ahead => (ahead else due) > due)
      }
    }
  }

  (in_the_way, Set.of(cave.stock.wheels.keys().map(at => gallery_at(cave, at))).size)
}

// How many more places the cave needs, for its longest gallery to be emptied into the others.
pub fn places_short(stored: Stock) -> Int {
  lanes = stored.tunnels.lanes
  places = Set.of(lanes.flat_map(lane => lane.cells)).size
  stored.wheels.size + (lanes.map(lane => lane.cells.size).max() else 0) - places
}

pub fn expect_room_to_dig(cave: Cave) {
  open = cave.tunnels().lanes.filter(lane => not cave.tunnels().is_closed(lane))
  expect cave.stock.wheels.size <= watch.most_with_room_to_dig(open)
}

// ## Running it

// These all go through `run`, which watches every tick.

// The test fails if that takes more than this many ticks.
pub fn run_until(edit cave: Cave, within: Int, is_done: fn(Cave) -> Bool) {
  limit = cave.stock.now + within
  while not is_done(cave) {
    expect cave.stock.now < limit
    run(edit cave, 1)
  }
}

pub fn expect_all_sold_within(edit cave: Cave, days: Int) {
  first_later = cave.stock.received
  run_until(
    edit cave,
    days * day,
    now => now.stock.wheels.all((_, wheel) => wheel.id >= first_later),
  )
}

// A wheel was lifted in one gallery. `to` is none unless it was shelved again.
pub data Trip { wheel: Int, due: Int, from: Int, to: Int? = none }

// Runs the cave, and tells the trips from the stock alone.
pub fn watch_trips(edit cave: Cave, ticks: Int, edit trips: List<Trip>) {
  for _ in 0..ticks {
    before = copy cave.stock
    run(edit cave, 1)
    for at, wheel in cave.stock.wheels {
      if wheel.is_shelved == (before.shelved_at(wheel.from) is not none) { continue }
      if not wheel.is_shelved {
        trips.push(Trip { wheel: wheel.id, due: wheel.cheese.due, from: gallery_at(cave, at) })
      } else if trips.find_last_where(trip => trip.wheel == wheel.id) is some(latest) {
        trips[latest].to = gallery_at(cave, at)
      }
    }
  }
}

pub fn expect_few_go_back(edit cave: Cave, days: Int) {
  var trips = List<Trip>()
  watch_trips(edit cave, days * day, edit trips)
  moved = trips.filter(trip => trip.to is not none)
  expect moved.count(trip => trip.to == trip.from) * 20 < moved.size
}

// An extra wheel, as it was when it came out of the dairy.
pub data Arrival { id: Int, cheese: cheese.Cheese, at: Int }

// Runs the cave, and gives the extra wheels that came.
pub fn run_for_extras(edit cave: Cave, ticks: Int) -> List<Arrival> {
  var arrivals = List<Arrival>()
  for _ in 0..ticks {
    so_far = cave.extras.wheels
    run(edit cave, 1)
    if cave.extras.wheels == so_far { continue }
    wheel = cave.stock.wheels.get(layout.chute[0]) else panic("nothing came out")
    expect wheel.id == cave.stock.received - 1
    arrivals.push(Arrival { id: wheel.id, cheese: wheel.cheese, at: cave.stock.now })
  }

  arrivals
}

pub fn are_twelve_minutes_apart(arrivals: [Arrival]) -> Bool {
  List
    .filled_by(arrivals.size - 1, earlier => arrivals[earlier + 1].at - arrivals[earlier].at)
    .all(ticks => ticks * 60 >= 12 * hour)
}

// Asks for a batch at every tick.
pub fn keep_asking(edit cave: Cave, ticks: Int) {
  for _ in 0..ticks {
    _ = cave.ask_for_extra_batch()
    run(edit cave, 1)
    expect_room_to_dig(cave)
  }
}

// ## Meddling at random

// The chance of each kind of meddling in a round. Carving comes with orders.
pub data Odds { carving: F64, marking: F64 = 0.0, asking: F64 = 0.0 }

// The extra wheels that the dairy has agreed to make, and those that have come out.
pub data ExtraWheels { promised: List<cheese.Cheese> = [], arrivals: List<Arrival> = [] }

// In each round it does what a user might, at random, and then runs the cave for up to an hour.
pub fn meddle(
  edit cave: Cave,
  edit rng: random.Rng,
  rounds: Int,
  odds: Odds,
) -> ignorable ExtraWheels {
  var extra = ExtraWheels {}
  for _ in 0..rounds {
    if rng.chance(odds.carving) { order_and_carve(edit cave, edit rng) }
    if rng.chance(odds.marking) { cave.mark_or_keep(random_gallery(cave, edit rng)) }
    if rng.chance(odds.asking) { ask_for_batch(edit cave, edit extra) }
    for _ in 0..rng.below(hour) {
      extra.arrivals.append(run_for_extras(edit cave, 1))
      expect_room_to_dig(cave)
    }

    expect cave.tunnels().unmarked_capacity() >= 100
  }

  extra
}

fn order_and_carve(edit cave: Cave, edit rng: random.Rng) {
  at = Cell(rng.below(layout.width), rng.below(layout.depth))
  cave.order(at)
  if rng.chance(0.1) { _ = cave.call_surprise_order() }
  var drawn = Sketch.start(cave.planned(), at) else return
  for _ in 0..rng.below(4) {
    drawn.extend(at.shifted(rng.between(-9, 9), rng.between(-4, 4)))
  }

  cave.carve(drawn.route())
}

// It's refused just while a wheel is still to come, and otherwise promises four of the next kind.
fn ask_for_batch(edit cave: Cave, edit extra: ExtraWheels) {
  (made, granted) = (cave.stock.now, cave.ask_for_extra_batch())
  expect (granted is none) == (extra.arrivals.size < extra.promised.size)
  kind = granted else return
  expect kind == cheese.Kind.all[extra.promised.size / 4 % 5]
  due = made + (kind.days_to_ripen + 1) * day
  extra.promised.grow_by(4, cheese.Cheese { kind, made, due })
}

pub fn random_gallery(cave: Cave, edit rng: random.Rng) -> Cell {
  cave.tunnels().lanes[rng.below(cave.tunnels().lanes.size)].cells[0]
}
