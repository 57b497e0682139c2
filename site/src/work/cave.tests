// The whole cave at work, by subject. The helpers are in helpers.tests, except for the first few
// here, which change what only this module may.
import random
import ../rules/calendar { day, hour }
import ../rules/cell { Cell }
import ../rules/cheese
import ../rules/shelf
import ./crew
import ./helpers {
  Arrival, Odds, Trip, add_gallery, are_twelve_minutes_apart, carve_everywhere, close_at_once,
  cramped_stock, cut_at_once, disorder, due_days, expect_all_sold_within, expect_few_go_back,
  expect_room_to_dig, gallery_at, has_lifted_wheel, ids_in, is_asleep, is_closed, is_marked,
  join_facing_pairs, keep_asking, meddle, packed_stock, places, places_short, random_gallery,
  random_stock, run_for_extras, run_until, small_stock, twelve, watch_trips, wheel_by_id, wheels_in,
}
import ./sketch { Sketch }
import ./watch { run }

// Many of these have less room to dig than a Cave claims. That's on purpose, since it leaves the
// shuttles few choices. But such a test fails if claims are run with it, as they are when the word
// after `--only` is also in a claim, so pick one out by its line or its whole title.
fn small_cave(rows: [List<Int>], now: Int, length: Int = 4) -> Cave {
  Cave { stock: small_stock(rows, now, length) }
}

const spare = Cell(12, 3)

// Twelve galleries of nine places have room for 90 wheels. Each holds `count` that are due on
// day 5. There's also an empty one, whose door is the first on the track.
fn cave_with_spare(count: Int) -> Cave {
  var stored = small_stock(List.filled(12, List.filled(count, 5)), 19 * hour, 9)
  add_gallery(edit stored, [Cell(13, 3), spare, Cell(11, 3)], [])
  Cave { stock: stored }
}

// The trips from 19:00 to 04:00, by when the shuttles have to be in bed, and the rows they leave.
fn night_in(rows: [List<Int>], length: Int) -> (List<Trip>, List<List<Int>>) {
  var cave = small_cave(rows, 19 * hour, length), trips = List<Trip>()
  watch_trips(edit cave, 9 * hour, edit trips)
  expect is_asleep(cave)
  (trips, due_days(cave))
}

// The trips until the shuttles sleep through a night. The days are skipped, so nothing
// arrives.
fn leave_alone(edit cave: Cave) -> List<Trip> {
  var trips = List<Trip>()
  for _ in 0..20 {
    so_far = trips.size
    watch_trips(edit cave, 10 * hour, edit trips)
    if trips.size == so_far and is_asleep(cave) { return trips }
    for _ in 0..day {
      if not calendar.is_quiet(cave.stock.now) { cave.stock.tick() }
    }
  }

  panic("the shuttles are still at work after 20 nights")
}

// A wheel that's due on this day comes down the chute, and a shuttle takes it.
fn take_delivery(edit cave: Cave, due_day: Int) {
  newcomer = cheese.Cheese { kind: :gouda, made: 0, due: due_day * day }
  expect cave.stock.receive(layout.chute[0], newcomer)
  run_until(edit cave, day, now => now.stock.wheels.has(layout.intake))
}

// Holds up any one shuttle for a few ticks, and runs the cave for one.
fn run_with_a_delay(edit cave: Cave, edit rng: random.Rng) {
  crew.hold_up(edit cave.crew, rng.below(cave.crew.shuttles.size), rng.below(6))
  run(edit cave, 1)
}

// ## The untouched cave

test "over a hundred days, cheese keeps coming and going, few are buried and none is a day late" {
  set_time_limit(8m)
  var cave = Cave(), buried_hours = 0
  for _ in 0..100 * 24 {
    run(edit cave, hour)
    expect cave.stock.wheels.all((_, wheel) => cave.stock.now - wheel.cheese.due < day)
    expect cave.stock.wheels.size > 100
    buried_hours += cave.buried().size
  }

  expect cave.stock.shipped > 100 * 20
  expect buried_hours / (100 * 24) < 10
}

// The figures pin down ten untouched days, so that a change to how the cave runs is noticed. The
// checksum goes by every wheel's place and date.
test "if nobody asks for an extra batch, none comes, and ten days end as recorded" {
  var cave = Cave()
  expect run_for_extras(edit cave, 10 * day).is_empty()
  checksum = cave.stock.wheels
    .map((at, wheel) => wheel.id * (at.x + layout.width * at.y) + wheel.cheese.due)
    .sum()
  expect (cave.stock.received, cave.stock.shipped, checksum) == (457, 273, 29071214)
}

// ## Carving and rolling

test "a new gallery is drilled a cell at a time, and is put to use" {
  var cave = small_cave([[5, 9]], 19 * hour)
  cave.carve([Cell(30, 9), Cell(31, 9), Cell(32, 9)])
  expect cave.planned().capacity() == 6
  run(edit cave, 2)
  expect places(cave) == 5
  run(edit cave, 6 * hour)
  expect ids_in(cave, 1) == [none, 1]
}

test "wheels roll to the back of a lengthened gallery, in the same order" {
  var cave = small_cave([[9, 8]], 0, length: 2)
  expect cave.stock.cut(Cell(11, 4), Cell(11, 5)) and cave.stock.cut(Cell(11, 5), Cell(10, 5))
  run(edit cave, hour)
  expect ids_in(cave, 0) == [none, none, 1, 0]
}

test "wheels roll to the middle of a gallery that's open at both ends" {
  var cave = small_cave([[9, 8], []], 0)
  expect cave.stock.cut(Cell(9, 4), Cell(9, 5))
  run(edit cave, hour)
  expect ids_in(cave, 0) == [none, none, none, 1, 0, none, none, none]
}

test "wheels come to rest where reshuffling expects them to" {
  var cave = small_cave([List.filled(each(0..=3), 9), List.filled(each(0..=3), 8)], 18 * hour, 3)
  if each(false, true) { expect cave.stock.cut(Cell(10, 4), Cell(10, 5)) }
  run(edit cave, hour - 1)
  for lane, seen in cave.stock.shelves() {
    expect seen == rollers.at_rest(cave.tunnels(), lane, seen.held())
  }
}

test "joining two ends lets the cheese at the back out, with no digging" {
  var cave = small_cave([[0, 9, 9, 9], []], 19 * hour)
  cave.carve([Cell(9, 4), Cell(9, 5)])
  run(edit cave, 6 * hour)
  expect cave.stock.shipped == 1
  expect ids_in(cave, 0).filter_map(id => id) == [3, 2, 1]
}

// ## Choosing a place

test "a queue's last place is used rather than bury a wheel, whichever way the queue runs" {
  rows: List<List<Int>> = each([[6, 7], [5], [3]], [[6, 5], [7], [3]])
  var cave = small_cave(rows, 10 * hour, length: 2)
  expect cave.stock.cut(Cell(11, 4), Cell(11, 5))
  take_delivery(edit cave, 9)
  run(edit cave, 4 * hour)
  expect due_days(cave)[0].sorted() == [5, 6, 7, 9] and cave.buried().is_empty()
}

test "in a joined gallery of three, the free place comes to the door beside the later wheel" {
  (near, far) = each((5, 7), (7, 5))
  var stored = Stock(10 * hour, Tunnels())
  add_gallery(edit stored, [Cell(13, 3), Cell(14, 3)], [near])
  add_gallery(edit stored, [Cell(16, 2), Cell(16, 3), Cell(15, 3)], [far])
  expect stored.cut(Cell(14, 3), Cell(15, 3))
  var cave = Cave { stock: stored }
  run(edit cave, 5)
  door = if near == 7 { 0 } else { 1 }
  expect cave.stock.shelves()[door].dues == [none, 7 * day, 5 * day]
  expect shelf.allowed_lanes(cave.stock.shelves(), 9 * day) == [door]
}

test "a gallery that was just lengthened is used rather than bury a wheel" {
  var cave = small_cave([List.filled(12, 9), [3]], 10 * hour, length: 12)
  take_delivery(edit cave, 5)
  expect cave.stock.cut(Cell(1, 4), Cell(0, 4))
  run(edit cave, 4 * hour)
  expect due_days(cave) == [List.filled(12, 9) + [5], [3]]
}

// ## Digging

test "the shuttles dig out the cheese at the back, and then go to bed" {
  var cave = small_cave([[0, 9, 8], []], 19 * hour)
  run(edit cave, 10 * hour)
  expect cave.stock.shipped == 1
  expect cave.stock.wheels.values().map(wheel => wheel.id).sorted() == [1, 2]
  expect cave.stock.wheels.all((_, wheel) => wheel.is_shelved)
  expect cave.crew.shuttles.all(one => one.at == one.bay)
}

test "two wheels that are uncovered together aren't both buried again" {
  var cave = small_cave([[0, 52], [55, 50, 54, 55, 50], [0, 55]], 19 * hour, length: 5)
  _ = leave_alone(edit cave)
  expect cave.stock.shipped == 2
}

test "joining two long galleries in a full cave leaves room to dig" {
  set_time_limit(8m)
  var cave = Cave()
  cave.carve([Cell(3, 5), Cell(2, 5), Cell(2, 4), Cell(1, 4), Cell(0, 4), Cell(0, 5)])
  cave.carve([Cell(2, 7), Cell(1, 7), Cell(0, 7), Cell(0, 6)])
  var shortages = List<Int>()
  for _ in 0..12 * 24 {
    run(edit cave, hour)
    var joined = copy cave
    joined.carve([Cell(0, 5), Cell(0, 6)])
    run(edit joined, 2)
    expect joined.tunnels().lanes[1].cells.size == 31
    shortages.push(places_short(joined.stock))
  }

  // At its fullest, it has just enough.
  expect shortages.max() == 0
}

test "in any cave with room to dig, the shuttles fetch all that's due, and then finish" {
  set_time_limit(8m)
  var stored =
    each(random_stock(each(0..100)), cramped_stock(each(0..1000)), packed_stock(each(0..20)))

  // A cave that's too full gets one more gallery, which leaves it no place to spare.
  short = max(places_short(stored), 0)
  cut_at_once(edit stored, List.filled_by(short + 1, step => Cell(layout.east - step, 15)))
  expect places_short(stored) <= 0

  var cave = Cave { stock: stored }
  for at, wheel in copy cave.stock.wheels {
    if wheel.id % 7 == 0 { cave.order(at) }
  }

  _ = leave_alone(edit cave)
  expect cave.stock.wheels.all((_, wheel) => wheel.is_shelved and not wheel.cheese.is_ordered)
}

// ## Orders

test "a surprise order takes the three deepest ripe wheels, and the van waits for them all" {
  var cave = small_cave([[9, 9, 9, 9], [9], [], []], 19 * hour)
  expect cave.call_surprise_order()?.places == [Cell(9, 4), Cell(10, 4), Cell(11, 4)]
  run_until(edit cave, 11 * hour, now => now.stock.shipped >= 3)
  expect cave.van.load.map(wheel => wheel.id) == [2, 1, 0]
  expect cave.van.nearness >= orders.drive_ticks
  run(edit cave, hour)
  expect cave.van.nearness == 0 and cave.van.load.is_empty()
}

test "there's no surprise order from an empty cave" {
  var cave = small_cave([[]], 0)
  expect cave.call_surprise_order() is none
}

test "if every wheel is ordered at once, the ripe ones leave and the rest wait" {
  var cave = Cave()
  first = cave.stock.wheels.values()
  for at in cave.stock.wheels.keys() { cave.order(at) }
  run(edit cave, 4 * day)
  for wheel in first {
    is_here = cave.stock.wheels.any((_, other) => other.id == wheel.id)
    if not wheel.cheese.is_ripe(cave.stock.now) { expect is_here }
    if wheel.cheese.is_ripe(cave.stock.now - 2 * day) { expect not is_here }
  }
}

// ## Reshuffling

test "a buried wheel is left alone by day, and uncovered in the quiet hours" {
  var cave = small_cave([[5, 8, 9], [9]], 18 * hour)
  run(edit cave, hour - 1)
  expect cave.crew.shuttles.all(one => one.at == one.bay)
  run(edit cave, 10 * hour)
  expect cave.buried().size == 0
  expect cave.stock.wheels.count((_, wheel) => wheel.is_shelved) == 4
}

test "a nearly empty gallery is cleared overnight" {
  var cave = small_cave([[5], [9, 8]], 19 * hour)
  run(edit cave, 9 * hour)
  expect ids_in(cave, 1) == [none, 0, 2, 1]
  expect cave.crew.shuttles.all(one => one.at == one.bay)
}

test "a wheel that's lifted to empty its gallery leaves it, though it fits best where it was" {
  (trips, rows) = night_in([[5, 5], [9, 9, 9]], 6)
  expect trips.size == 2 and rows == [[], [9, 9, 9, 5, 5]]
}

test "a gallery isn't emptied by burying other wheels" {
  (trips, rows) = night_in([[9, 9], [5, 5, 5]], 6)
  expect trips.all(trip => trip.due != 9 * day)
  expect rows.all(row => row.reversed() == row.sorted())
}

test "two wheels are uncovered in at most three lifts" {
  (trips, rows) = night_in([[5, 8, 9], [9]], 4)
  expect trips.size <= 3 and rows.all(row => row.reversed() == row.sorted())
}

test "a lone wheel joins a fuller gallery in one lift" {
  (trips, rows) = night_in([[5], [9, 8]], 4)
  expect trips.size == 1 and rows == [[], [9, 8, 5]]
}

test "a wheel stays if those behind it couldn't follow, to empty the gallery or uncover one" {
  rows: List<List<Int>> = each([[9, 5], [8, 8, 8]], [[5, 9, 3], [4, 4, 4, 4, 4]])
  expect night_in(rows, 6).0.is_empty()
}

test "a wheel that was moved aside isn't brought back once its old gallery is tidy" {
  var cave = small_cave([[6, 6, 6, 6, 6, 9, 3], [], [9, 9, 9, 9, 9, 9], [4]], 19 * hour, length: 7)
  trips = leave_alone(edit cave)
  expect cave.buried().is_empty()
  expect trips.filter(trip => trip.due == 3 * day).map(trip => trip.to) == [3]
}

test "a joined gallery is emptied into another, and not into its own other end" {
  var cave = small_cave([[5, 5], [], [9, 9, 9]], 19 * hour, length: 6)
  expect cave.stock.cut(Cell(7, 4), Cell(7, 5))
  expect leave_alone(edit cave).size == 2 and due_days(cave) == [[], [], [9, 9, 9, 5, 5]]
}

test "a wheel goes back if its place is taken while it's carried" {
  var cave = small_cave([[5], [9, 9, 9]], 19 * hour)
  run_until(edit cave, day, has_lifted_wheel)
  newcomer = cheese.Cheese { kind: :gouda, made: 0, due: 8 * day }
  expect cave.stock.receive(Cell(12, 5), newcomer) and cave.stock.shelve(1, 0)
  run(edit cave, 7 * hour)
  expect is_asleep(cave) and due_days(cave) == [[5], [9, 9, 9, 8]]
}

test "a wheel that's ordered while it's carried goes to the shop, and frees its place" {
  var cave = small_cave([[5, 5], [9, 9, 9]], 19 * hour, length: 5)
  run_until(edit cave, day, has_lifted_wheel)
  cave.order(Cell(9, 4))
  run(edit cave, 8 * hour)
  expect is_asleep(cave) and cave.stock.shipped == 1 and due_days(cave) == [[], [9, 9, 9, 5]]
}

test "wheels that are lifted just before dawn still go to their better place" {
  var cave = small_cave([[9, 9, 9], [5, 5]], 4 * hour, length: 6)
  run(edit cave, hour)
  expect due_days(cave) == [[9, 9, 9], []]
  run(edit cave, 3 * hour)
  expect due_days(cave)[0] == [9, 9, 9, 5, 5]
}

test "over 60 days, fewer than one in twenty of the wheels that are moved go back" {
  set_time_limit(8m)
  var cave = Cave()
  expect_few_go_back(edit cave, 60)
}

test "as few go back in a cave that's joined, carved to 600 places, or both" {
  set_time_limit(8m)
  var cave = Cave()
  (is_joined, is_carved) = each((true, false), (false, true), (true, true))
  if is_joined { join_facing_pairs(edit cave.stock) }
  if is_carved { carve_everywhere(edit cave.stock) }
  expect_few_go_back(edit cave, 30)
}

test "in any cave that's left alone, reshuffling does good, takes no wheel back, and ends" {
  set_time_limit(8m)
  var cave = Cave { stock: each(random_stock(each(0..200)), cramped_stock(each(0..300))) }
  at_first = disorder(cave)
  trips = leave_alone(edit cave)
  for index, trip in trips {
    expect not trips[..index + 1].any(past => past.wheel == trip.wheel and trip.to == past.from)
  }

  expect trips.is_empty() or disorder(cave) < at_first
}

// ## Jams

test "a shuttle that has to put its wheel back doesn't hold up the track for ever" {
  rows: List<List<Int>> = [[0, 51, 53, 50, 51], [52, 54, 0, 50, 53, 54, 52], [55, 55]]
  var cave = small_cave(rows, 19 * hour, length: 7)
  _ = leave_alone(edit cave)
  expect cave.stock.shipped == 2
}

test "a shuttle that's kept waiting in a newly joined gallery isn't shut in" {
  rows: List<List<Int>> = [
    [],
    [53, 50, 51, 51],
    [52, 52, 53, 50, 51],
    [52, 50, 52, 50, 53, 52, 50],
    [53, 51],
  ]
  var cave = small_cave(rows, 19 * hour, length: 12)
  run(edit cave, 10)
  expect cave.stock.cut(Cell(1, 4), Cell(1, 5))
  run(edit cave, 7)
  expect cave.stock.cut(Cell(1, 6), Cell(1, 7))
  _ = leave_alone(edit cave)
  expect cave.stock.wheels.all((_, wheel) => wheel.is_shelved)
}

test "however the shuttles are held up, and whenever galleries are joined, the work gets done" {
  set_time_limit(8m)
  var rng = random.new(each(0..200))
  length = rng.between(2, 12)
  rows = List.filled_by(8, _ => List.filled_by(rng.below(length), _ => 50 + rng.below(4)))
  var cave = small_cave(rows, 19 * hour, length)
  for _ in 0..4 * hour {
    end = Cell(13 - length, 4 + rng.below(rows.size - 1))
    if rng.chance(0.1) { _ = cave.stock.cut(end, end.shifted(0, 1)) }
    run_with_a_delay(edit cave, edit rng)
  }

  _ = leave_alone(edit cave)
  expect cave.stock.wheels.all((_, wheel) => wheel.is_shelved)
}

test "whatever is carved, joined and ordered around them, the shuttles keep the rules and never jam" {
  set_time_limit(8m)
  var cave = Cave(), rng = random.new(each(0..12))
  meddle(edit cave, edit rng, 100, Odds { carving: 1.0 })
  meddled_until = cave.stock.now
  run(edit cave, 3 * day)
  expect cave.stock.wheels.all((_, wheel) => wheel.cheese.due > meddled_until)
}

// ## Filling in: marking and waiting

test "a mark that would leave fewer than 100 places is refused, and a gallery can always be kept" {
  var cave = Cave()
  for at in twelve { cave.mark_or_keep(at) }
  expect cave.tunnels().unmarked_capacity() == 102

  // It's the places that are given as the reason, though a drill is on its way too.
  cave.carve([Cell(21, 14), Cell(21, 15)])
  expect cave.refusal(gallery_at(cave, Cell(14, 14))) == :too_few_places
  cave.mark_or_keep(Cell(14, 14))
  expect not is_marked(cave, Cell(14, 14))

  cave.mark_or_keep(Cell(14, 12))
  expect cave.tunnels().unmarked_capacity() == 107
  cave.mark_or_keep(Cell(29, 10))
  expect cave.tunnels().unmarked_capacity() == 107
  cave.mark_or_keep(Cell(29, 4))
  expect cave.tunnels().unmarked_capacity() == 100
}

test "a gallery can't be marked while any stroke that begins or ends in it is still to be drilled" {
  var cave = Cave()
  cave.carve([Cell(13, 9), Cell(14, 9), Cell(15, 9)])
  cave.carve([Cell(22, 8), Cell(23, 8), Cell(24, 8)])
  for at in [Cell(20, 8), Cell(26, 8)] {
    expect cave.refusal(gallery_at(cave, at)) == :drilling
    cave.mark_or_keep(at)
    expect not is_marked(cave, at)
  }

  // The first stroke only runs beside this one.
  expect cave.refusal(gallery_at(cave, Cell(14, 10))) is none
  run(edit cave, 2)
  expect cave.refusal(gallery_at(cave, Cell(14, 9))) == :drilling
  run(edit cave, 6)
  cave.mark_or_keep(Cell(26, 8))
  expect is_marked(cave, Cell(20, 8)) and cave.tunnels().unmarked_capacity() == 211 + 2 - 15
}

test "the dairy makes just what it would if the marked galleries were gone" {
  var marked = small_cave(List.filled(12, []), 6 * hour, length: 12)
  var smaller = small_cave(List.filled(9, []), 6 * hour, length: 12)
  for y in 13..=15 { marked.mark_or_keep(Cell(12, y)) }
  expect dairy.most_wheels(marked.tunnels()) == 108 - 24
  for _ in 0..12 {
    run(edit marked, hour)
    run(edit smaller, hour)
    expect marked.stock.received == smaller.stock.received
  }

  expect marked.stock.received > 10
}

test "galleries close in the order they were marked, and keeping one makes room for the next" {
  var cave = cave_with_spare(7)
  (long, short) = (Cell(12, 4), spare)
  cut_at_once(edit cave.stock, [Cell(30, 9), Cell(31, 9), Cell(32, 9)])

  // Without the long one there's room for 85 wheels, and for 83 without both. There are 84.
  cave.mark_or_keep(long)
  cave.mark_or_keep(short)
  expect is_closed(cave, long) and not is_closed(cave, short)
  cave.mark_or_keep(long)
  expect not is_closed(cave, long) and is_closed(cave, short)
  cave.mark_or_keep(long)
  expect not is_closed(cave, long) and is_closed(cave, short)
}

test "a waiting gallery takes a wheel that would bury another anywhere else" {
  var cave = cave_with_spare(8)
  cave.mark_or_keep(spare)
  take_delivery(edit cave, 9)
  run(edit cave, 2 * hour)
  expect not is_closed(cave, spare) and due_days(cave)[12] == [9] and cave.buried().is_empty()
}

// ## Filling in: emptying a closed gallery

test "a wheel that's carried in as a gallery closes comes out again, and buries another" {
  var cave = cave_with_spare(7)
  take_delivery(edit cave, 9)
  run_until(edit cave, day, now => now.stock.wheels.has(spare))
  cave.mark_or_keep(spare)
  expect is_closed(cave, spare)
  run_until(edit cave, day, now => {
    if now.crew.is_in(spare) { expect places(now) == 110 }
    not now.crew.is_in(spare)
  })

  expect places(cave) == 108 and cave.fallen == [[Cell(13, 3), spare, Cell(11, 3)]]
  run(edit cave, 3 * hour)
  expect due_days(cave).has(List.filled(7, 5) + [9]) and cave.fallen.is_empty()
}

test "a closed gallery takes no wheel, and isn't rock, while a shuttle is on its way out of it" {
  var cave = cave_with_spare(7)
  ripe = cheese.Cheese { kind: :gouda, made: -9 * day, due: 9 * day }
  expect cave.stock.receive(layout.chute[0], ripe)
  run(edit cave, 2)
  expect cave.stock.receive(layout.chute[0], ripe)
  back = Cell(11, 3)
  run_until(edit cave, day, now => now.stock.wheels.has(back))
  inside = cave.crew.shuttles.find_where(one => one.at == spare) else panic("it has just let go")
  crew.hold_up(edit cave.crew, inside, 4 * hour)

  // The first wheel is taken away, so that the gallery is empty while the second is on its way.
  expect cave.stock.ship(back) is not none
  cave.mark_or_keep(spare)
  run(edit cave, 3 * hour)
  expect due_days(cave).has(List.filled(7, 5) + [9]) and is_closed(cave, spare)
  run(edit cave, 2 * hour)
  expect cave.tunnels().is_uncut(spare)
}

test "a wheel that's being reshuffled goes elsewhere if its gallery closes" {
  var cave = small_cave([[5], [9, 9], [], [], []], 19 * hour)
  run_until(edit cave, day, has_lifted_wheel)
  close_at_once(edit cave.stock, 1)
  run(edit cave, 9 * hour)
  expect is_asleep(cave) and places(cave) == 16
  expect cave.stock.wheels.all((at, wheel) => wheel.is_shelved and at.y != 5)
}

test "a closed gallery is emptied by day or by night, and its wheels keep their dates" {
  var cave = small_cave([[9, 8, 7, 6, 5], [], [], [], [], [], []], each(5, 19) * hour, length: 5)
  if each(false, true) { expect cave.stock.cut(Cell(8, 4), Cell(8, 5)) }
  close_at_once(edit cave.stock, 0)
  first = cave.stock.wheels.values()
  run(edit cave, 9 * hour)
  for wheel in first {
    expect cave.stock.wheels.any(
      (at, one) => one.id == wheel.id and one.cheese == wheel.cheese and one.is_shelved and at.y > 4
    )
  }
}

test "wheels that are due or ordered are fetched before a closed gallery is emptied" {
  var cave = small_cave([[9], [], [], [], [each(0, 9)]], 5 * hour)
  if cave.stock.shelved_at(Cell(9, 8))?.due != 0 { cave.order(Cell(9, 8)) }
  close_at_once(edit cave.stock, 0)

  // One shuttle is left to do both, and it comes to the closed gallery first.
  for number in 1..cave.crew.shuttles.size { crew.hold_up(edit cave.crew, number, day) }
  run_until(edit cave, day, has_lifted_wheel)
  expect cave.stock.shelved_at(Cell(9, 4)) is not none and cave.stock.shelved_at(Cell(9, 8)) is none
}

test "an ordered wheel is moved out with its order, and goes to the van once it's ripe" {
  var cave = Cave()
  cave.order(Cell(12, 12))
  comte = copy cave.stock.wheels.get(Cell(12, 12)) else panic("there's a wheel at the door")
  expect comte.cheese.kind == :comte and comte.cheese.ripe_at() == 2 * day + 16 * hour
  cave.mark_or_keep(Cell(12, 12))
  run_until(edit cave, 2 * day, now => places(now) == 200)
  expect cave.stock.wheels.any((_, one) => one.id == comte.id and one.cheese == comte.cheese)
  run_until(edit cave, 3 * day, now => now.van.load.any(one => one.id == comte.id))
  expect comte.cheese.is_ripe(cave.stock.now)
}

test "a gallery that's kept when it's half empty can be lengthened, and is used again" {
  set_time_limit(8m)
  var cave = Cave()
  cells = copy cave.tunnels().lanes[gallery_at(cave, Cell(12, 12))].cells
  cave.mark_or_keep(Cell(12, 12))
  run_until(edit cave, 2 * day, now => is_closed(now, cells[0]))
  at_first = wheels_in(cave, cells)
  run_until(edit cave, day, now => 0 < wheels_in(now, cells) < at_first - 2)
  expect Sketch.start(cave.planned(), Cell(3, 13)) is none

  cave.mark_or_keep(Cell(12, 12))
  expect places(cave) == 211
  cave.carve([Cell(3, 13), Cell(2, 13)])
  left = cave.stock.wheels.filter((at, _) => cells.has(at)).values().map(wheel => wheel.id)
  run_until(
    edit cave,
    10 * day,
    now => now.stock.wheels.any(
      (at, wheel) => wheel.is_shelved and cells.has(at) and not left.has(wheel.id)
    ),
  )
  expect places(cave) == 212
}

// ## Filling in: turning to rock

test "any one of the opening galleries is rock within two days of being marked" {
  set_time_limit(8m)
  var cave = Cave()
  cells = copy cave.tunnels().lanes[each(0..24)].cells
  cave.mark_or_keep(cells[0])
  run_until(edit cave, 2 * day, now => places(now) == 211 - cells.size)
  expect cells.all(at => cave.tunnels().is_uncut(at))
}

test "rock that was a gallery can be carved again, and wheels are soon stored there" {
  var cave = Cave()
  cave.mark_or_keep(Cell(22, 8))
  run_until(edit cave, 2 * day, now => places(now) == 202)
  route = List.filled_by(5, step => Cell(13 + step, 8))
  cave.carve(route)
  run_until(edit cave, day, now => places(now) == 206 and wheels_in(now, route) > 0)
}

test "a joined gallery is filled in whole, with both its doors" {
  var cave = Cave()
  cave.carve([Cell(22, 8), Cell(23, 8), Cell(24, 8)])
  run_until(edit cave, day, now => now.drills.is_empty())
  cave.mark_or_keep(each(Cell(20, 8), Cell(26, 8)))
  run_until(edit cave, 3 * day, now => places(now) == 196)
  expect cave.fallen == [List.filled_by(18, step => Cell(13 + step, 8))]
  expect not cave.tunnels().is_open(Cell(13, 8), Cell(14, 8))
  expect not cave.tunnels().is_open(Cell(30, 8), Cell(29, 8))
}

test "half the cave is filled in, in the order it was marked, and the dairy then works again" {
  set_time_limit(8m)
  var cave = Cave()
  for at in twelve { cave.mark_or_keep(at) }
  run(edit cave, day)
  expect cave.stock.received == 184

  run_until(edit cave, 9 * day, now => {
    are_open = twelve.map(at => not now.tunnels().is_uncut(at) and not is_closed(now, at))
    expect are_open == are_open.sorted()
    expect now.stock.wheels.all((_, wheel) => now.stock.now - wheel.cheese.due < day)
    places(now) == 102 and now.stock.received > 184
  })

  run(edit cave, 20 * day)
  earlier = copy cave.stock
  run(edit cave, 2 * day)
  expect cave.stock.received > earlier.received and cave.stock.shipped > earlier.shipped
}

test "whatever is marked, kept, carved and ordered, the rules hold and what stays marked is filled in" {
  set_time_limit(8m)
  var cave = Cave(), rng = random.new(each(0..12))
  meddle(edit cave, edit rng, 150, Odds { carving: [0.1, 0.4, 1.0][rng.below(3)], marking: 0.5 })

  // No mark has cut a stroke short.
  (meddled_until, staying) = (cave.stock.now, cave.planned().unmarked_capacity())
  run_until(edit cave, 12 * day, now => places(now) == staying and now.drills.is_empty())
  expect not cave.tunnels().lanes.any(lane => lane.is_marked())
  run(edit cave, 3 * day)
  expect cave.stock.wheels.all((_, wheel) => wheel.cheese.due > meddled_until)
}

test "in any cave with room to dig, however the shuttles are held up, closed galleries are filled in" {
  set_time_limit(8m)
  seed = each(0..400)
  var stored = if seed < 60 { random_stock(seed) } else { cramped_stock(seed) }
  var rng = random.new(seed)

  // Short galleries are added until there's just room to dig, or a little more.
  var added = 0
  spare_places = rng.between(0, 12)
  while watch.most_with_room_to_dig(stored.tunnels.lanes) < stored.wheels.size + spare_places {
    at = Cell(layout.west + added % 16 + 1, layout.bottom + 1 + added / 16)
    _ = stored.cut(at.shifted(0, -1), at)
    expect added < 48
    added += 1
  }

  var cave = Cave { stock: stored }
  for _ in 0..4 * hour {
    if rng.chance(0.1) and places(cave) > 0 {
      cave.stock.mark_or_keep(rng.below(cave.tunnels().lanes.size))
      cave.stock.close_galleries()
    }

    if rng.chance(0.05) and places(cave) > 0 { cave.order(random_gallery(cave, edit rng)) }
    run_with_a_delay(edit cave, edit rng)
    expect_room_to_dig(cave)
  }

  _ = leave_alone(edit cave)
  expect not cave.tunnels().lanes.any(lane => cave.tunnels().is_closed(lane))
  expect cave.stock.wheels.all((_, wheel) => wheel.is_shelved and not wheel.cheese.is_ordered)
}

test "the largest cave, once it's stocked, can be filled in down to 100 places" {
  set_time_limit(8m)
  var cave = Cave()
  join_facing_pairs(edit cave.stock)
  carve_everywhere(edit cave.stock)
  run(edit cave, 12 * day)
  expect cave.stock.wheels.size > 350
  for at in Set.of(cave.tunnels().lanes.map(lane => lane.cells[0])) {
    if not is_marked(cave, at) { cave.mark_or_keep(at) }
  }

  staying = cave.tunnels().unmarked_capacity()
  expect 100 <= staying < 110
  run_until(edit cave, 25 * day, now => {
    expect now.stock.wheels.all((_, wheel) => now.stock.now - wheel.cheese.due < 2 * day)
    places(now) == staying
  })
}

// ## Extra batches

test "an extra batch is four wheels, though the dairy has stopped for a crowded cave" {
  var cave = Cave(), untouched = Cave()
  expect cave.ask_for_extra_batch() == :reblochon and cave.stock.wheels.size == 184
  arrivals = run_for_extras(edit cave, hour)
  run(edit untouched, hour)
  expect (cave.stock.wheels.size, cave.stock.shipped) == (188, 0)
  expect (untouched.stock.wheels.size, untouched.stock.shipped) == (184, 0)
  expect arrivals.size == 4 and are_twelve_minutes_apart(arrivals)
  expect run_for_extras(edit cave, day).is_empty()
}

test "extra wheels are dated from the press, stored, and sold once they're due" {
  var cave = Cave(), stored = Set<Int>()
  _ = cave.ask_for_extra_batch()
  arrivals = run_for_extras(edit cave, hour)
  (ripe, due) = (2 * day + 7 * hour, 3 * day + 7 * hour)
  for one in arrivals {
    expect one.cheese == cheese.Cheese { kind: :reblochon, made: 7 * hour, due }
    expect one.cheese.ripe_at() == ripe
  }

  for _ in 0..due - cave.stock.now {
    for one in arrivals {
      wheel = wheel_by_id(cave, one.id) else panic("it was sold before it was due")
      if wheel.is_shelved { stored.add(one.id) }
    }

    run(edit cave, 1)
  }

  run(edit cave, 6 * day - due)
  expect stored.size == 4 and arrivals.all(one => wheel_by_id(cave, one.id) is none)
}

test "an extra wheel that's ordered goes to the van, and not before it's ripe" {
  var cave = Cave()
  _ = cave.ask_for_extra_batch()
  id = run_for_extras(edit cave, hour)[3].id
  run(edit cave, each(0, 8) * hour)
  for at, wheel in copy cave.stock.wheels {
    if wheel.id == id { cave.order(at) }
  }

  run_until(edit cave, 3 * day, now => now.van.load.any(one => one.id == id))
  expect cave.stock.now >= 2 * day + 7 * hour
}

test "extra wheels come at night, and a press that's too soon uses up no turn" {
  var cave = Cave()
  run(edit cave, 19 * hour)
  expect cave.stock.received == 202
  expect cave.ask_for_extra_batch() == :reblochon
  for _ in 0..hour {
    if cave.stock.received < 206 { expect cave.ask_for_extra_batch() is none }
    run(edit cave, 1)
  }

  expect cave.stock.received == 206
  expect cave.ask_for_extra_batch() == :gouda
  run(edit cave, 2 * hour)
  expect cave.stock.received == 210
}

test "the kinds of extra batch take turns, and go round again after Comté" {
  var cave = Cave(), arrivals = List<Arrival>()
  for y in [2, 12, 13, 14, 15, 16] { cave.carve(List.filled_by(11, step => Cell(30 + step, y))) }
  run(edit cave, 17 * hour)
  expect places(cave) == 271

  kinds: List<cheese.Kind> = [:reblochon, :gouda, :raclette, :mimolette, :comte, :reblochon]
  for kind in kinds {
    made = cave.stock.now
    expect cave.ask_for_extra_batch() == kind
    var batch = List<Arrival>()
    while batch.size < 4 {
      expect cave.stock.now < 2 * day
      batch.append(run_for_extras(edit cave, 1))
    }

    due = made + (kind.days_to_ripen + 1) * day
    expect batch.map(one => one.cheese) == List.filled(4, cheese.Cheese { kind, made, due })
    arrivals.append(batch)
  }

  expect run_for_extras(edit cave, 2 * day - cave.stock.now).is_empty()
  expect are_twelve_minutes_apart(arrivals)
}

test "an extra wheel waits for a chute that has backed up" {
  var cave = small_cave(List.filled(6, []), 19 * hour, length: 12)
  for number in 0..cave.crew.shuttles.size { crew.hold_up(edit cave.crew, number, 5 * hour) }
  for count in [4, 4, 2] {
    expect cave.ask_for_extra_batch() is not none
    expect run_for_extras(edit cave, hour).size == count
  }

  expect run_for_extras(edit cave, 2 * hour).is_empty() and cave.ask_for_extra_batch() is none
  late = run_for_extras(edit cave, 3 * hour)
  expect late.map(one => one.cheese.made) == [21 * hour, 21 * hour]
  expect are_twelve_minutes_apart(late)
}

test "whenever it's asked for, an extra batch costs a usual one no wheel" {
  var cave = small_cave(List.filled(12, []), 5 * hour, length: 12)
  var untouched = copy cave
  run(edit cave, hour - 6 + each(0..18))
  _ = cave.ask_for_extra_batch()
  run(edit cave, 8 * hour - 1 - cave.stock.now)
  run(edit untouched, 3 * hour - 1)
  expect untouched.stock.received > 2 and cave.stock.received == untouched.stock.received + 4
}

test "the usual batches count the extra wheels, and stop that much sooner" {
  // The dairy stops at 90 wheels here, and there are 84.
  var cave = small_cave(List.filled(12, List.filled(7, 50)), 5 * hour, length: 9)
  _ = cave.ask_for_extra_batch()
  expect run_for_extras(edit cave, 12 * hour).size == 4
  expect cave.stock.wheels.size == 90
}

test "an extra wheel waits while it would take the room to dig, and keeps its dates" {
  var cave = Cave()
  _ = cave.ask_for_extra_batch()
  run(edit cave, 20)
  expect cave.ask_for_extra_batch() == :gouda
  var arrivals = List<Arrival>()
  while arrivals.size < 4 {
    expect cave.ask_for_extra_batch() is none and cave.stock.now < 14 * hour
    arrivals.append(run_for_extras(edit cave, 1))
    expect cave.stock.wheels.size <= 188 and arrivals.size <= cave.stock.shipped
  }

  expect arrivals.all(one => one.cheese.made == 7 * hour + 20)
}

test "an extra wheel doesn't keep a marked gallery waiting, and comes at once if that's kept" {
  var cave = cave_with_spare(7)
  cut_at_once(edit cave.stock, [Cell(30, 9), Cell(31, 9), Cell(32, 9)])

  // Without this gallery there's room for 85 wheels, and there are 84.
  cave.mark_or_keep(Cell(12, 4))
  _ = cave.ask_for_extra_batch()
  expect run_for_extras(edit cave, hour).size == 1
  cave.mark_or_keep(spare)
  expect run_for_extras(edit cave, 10).is_empty() and not is_closed(cave, spare)
  cave.mark_or_keep(Cell(12, 4))
  expect run_for_extras(edit cave, hour).size == 3
}

test "a cave that's kept as full as it can be with extra batches goes on selling, and recovers" {
  set_time_limit(8m)
  var cave = Cave()
  (is_joined, is_carved) = each((false, false), (true, false), (true, true))
  if is_joined { join_facing_pairs(edit cave.stock) }
  if is_carved { carve_everywhere(edit cave.stock) }
  for _ in 0..10 {
    sold = cave.stock.shipped
    keep_asking(edit cave, day)
    expect cave.stock.shipped > sold
  }

  expect cave.stock.wheels.size > dairy.most_wheels(cave.tunnels())
  expect_all_sold_within(edit cave, if is_carved { 25 } else { 12 })
  expect cave.stock.wheels.all((_, wheel) => cave.stock.now - wheel.cheese.due < day)
}

test "marked galleries are filled in, however often extra batches are asked for" {
  set_time_limit(8m)
  var cave = Cave()
  for at in twelve[..each(1, 12)] { cave.mark_or_keep(at) }
  while cave.tunnels().lanes.any(lane => lane.is_marked()) {
    expect cave.stock.now < 10 * day
    keep_asking(edit cave, hour)
  }

  so_far = cave.extras.wheels
  keep_asking(edit cave, 2 * day)
  expect cave.extras.wheels > so_far
}

test "amid any marking, carving and ordering, each press makes its four extra wheels or none" {
  set_time_limit(8m)
  var cave = Cave(), rng = random.new(each(0..8))
  odds = Odds { carving: [0.1, 0.4, 1.0][rng.below(3)], marking: 0.2, asking: 0.7 }
  var extra = meddle(edit cave, edit rng, 150, odds)
  limit = cave.stock.now + 15 * day
  while extra.arrivals.size < extra.promised.size
      or cave.tunnels().lanes.any(lane => lane.is_marked()) {
    expect cave.stock.now < limit
    extra.arrivals.append(run_for_extras(edit cave, hour))
  }

  extra.arrivals.append(run_for_extras(edit cave, day))
  expect extra.arrivals.map(one => one.cheese) == extra.promised
    and are_twelve_minutes_apart(extra.arrivals)
}
