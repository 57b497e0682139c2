// What the page says about the cave: the clock, the captions and the notices.
import ./rules/calendar { day, hour }
import ./rules/cell { Cell }
import ./rules/cheese { Kind }
import ./rules/layout
import ./rules/tunnels { longest_dead_end }
import ./work/cave { Cave, fewest_places }
import ./work/extras { batch_size, has_room_for }
import ./work/orders { Order }

const invitation =
  "Drag in the rock to carve. Click between two ends to join them, or on a wheel to order it."

pub fn clock(now: Int) -> Text {
  period = if calendar.is_quiet(now) { "quiet hours" } else { "working hours" }
  "Day {now / day + 1}, {calendar.hour_of(now).zero_pad(2)}:00 · {period}"
}

// Tells of the ringed wheel, or says what letting go of the pointer would carve.
pub fn caption(
  cave: Cave,
  ringed: Cell?,
  route: [Cell],
  is_too_long: Bool = false,
  being_read: Cell? = none,
) -> Text {
  if is_too_long {
    return "{about_longest(route)} That's the longest that a dead end can be."
  }

  if route.size > 1 { return about_route(cave, route) }
  seen = ringed else return invitation
  about_wheel(cave, seen, seen == being_read) else invitation
}

fn about_route(cave: Cave, route: [Cell]) -> Text {
  (end, room) = (route[route.size - 1], (route.size - 1).with_noun("wheel", "wheels"))
  if layout.is_on_track(end) { return "Break through to the track, for a door at each end." }
  if not cave.planned().is_uncut(end) {
    return "Join these ends, so that wheels can leave by either door."
  }

  if layout.is_on_track(route[0]) {
    "Carve a gallery for {room}."
  } else {
    "Lengthen this gallery by {room}."
  }
}

fn about_longest(route: [Cell]) -> Text {
  if route.size == 1 {
    "This gallery has {longest_dead_end} places."
  } else if layout.is_on_track(route[0]) {
    "Carve a gallery for {longest_dead_end} wheels."
  } else {
    "Lengthen this gallery by {(route.size - 1).with_noun("wheel", "wheels")}, to {longest_dead_end}."
  }
}

fn about_wheel(cave: Cave, seen: Cell, is_being_read: Bool) -> Text? {
  at = try cave.wheel_seen_at(seen)
  (one, now) = ((try cave.stock.wheels.get(at)).cheese, cave.stock.now)
  ripe = if one.is_ripe(now) { "ripe" } else { "ripe in {span(one.ripe_at() - now)}" }
  due = if one.is_ordered {
    "ordered"
  } else if one.due <= now {
    "due now"
  } else {
    "due in {span(one.due - now)}"
  }

  var text = "{one.kind.label}, {ripe}, {due}"
  in_the_way = orders.wheels_in_the_way(cave.stock, at)
  if in_the_way > 0 {
    behind = if cave.buried().has(at) { "buried behind" } else { "behind" }
    text.add(", {behind} {in_the_way.with_noun("wheel", "wheels")}")
  }

  text + (if is_being_read and not one.is_ordered { ". Tap again to order." } else { "." })
}

// What a click would do to the gallery that's pointed at, while Fill in is on.
pub fn about_filling(cave: Cave, outlined: Cell?) -> Text {
  about_gallery(cave, outlined) else "Click a gallery to fill it in."
}

fn about_gallery(cave: Cave, outlined: Cell?) -> Text? {
  number = try cave.tunnels().lane_at(try outlined)
  lane = cave.tunnels().lanes[number]
  held = lane.cells.count(at => cave.stock.shelved_at(at) is not none)
  (places, wheels) =
    (lane.cells.size.with_noun("place", "places"), held.with_noun("wheel", "wheels"))
  if cave.tunnels().is_closed(lane) {
    return "Closed{if held > 0 { ", with {wheels} to move" } else { "" }}. Click to keep it."
  }

  if lane.turn is some(turn) {
    extra = cave.stock.wheels.size - cave.tunnels().room_after(turn)
    return "Waiting for room: {extra.with_noun("more wheel", "more wheels")} must be sold. Click to keep it."
  }

  match cave.refusal(number) {
    some(:too_few_places) => "At least {fewest_places} places must stay."
    some(:drilling) => "Wait for the drill to finish."
    none if held == 0 => "Fill in this gallery of {places}."
    none => "Fill in this gallery of {places}, and move its {wheels}."
  }
}

// The notice for a press of Surprise order.
pub fn about_surprise(called: Order?) -> Text {
  order = called else return "Every ripe wheel is spoken for. Try again later."
  wheels = order.places.size.with_noun("wheel", "wheels")
  "A buyer wants {wheels} of {order.kind.label}, from the very back."
}

// The notice for a press of Extra batch. `begun` is none if the last batch was unfinished.
pub fn about_batch(cave: Cave, begun: Kind?) -> Text {
  match begun {
    some(kind) if has_room_for(cave.stock, batch_size) =>
      "The dairy is making {batch_size} more wheels of {kind.label}."
    some(kind) => "The dairy will make {batch_size} more wheels of {kind.label} as room allows."
    none if has_room_for(cave.stock, 1) => "The dairy is still on the last batch."
    none => "The last batch is waiting for room."
  }
}

fn span(ticks: Int) -> Text {
  if ticks >= 2 * day {
    "{(ticks + day / 2) / day} days"
  } else {
    ticks.ceil_div(hour).with_noun("hour", "hours")
  }
}

expect clock(day + 19 * hour) == "Day 2, 19:00 · quiet hours"
expect [span(1), span(30 * hour), span(70 * hour)] == ["1 hour", "30 hours", "3 days"]

test "a route's caption says what it would do" {
  cave = Cave()
  expect caption(cave, none, [Cell(30, 14), Cell(31, 14)]) == "Carve a gallery for 1 wheel."
  expect caption(cave, none, [Cell(39, 8), Cell(40, 8), Cell(41, 8)])
    == "Lengthen this gallery by 2 wheels."
  expect caption(cave, none, [Cell(21, 4), Cell(22, 4), Cell(23, 4)]).starts_with("Join")
  expect caption(cave, none, [Cell(21, 4), Cell(21, 3), Cell(21, 2)]).starts_with("Break through")
}

test "the caption says why a gallery can be lengthened no farther" {
  route = List.filled_by(5, step => Cell(2, 7 + step))
  expect caption(Cave(), none, route, is_too_long: true)
    == "Lengthen this gallery by 4 wheels, to 16. That's the longest that a dead end can be."
}

test "the offer to fill in counts the places and the wheels, and so does a closed gallery" {
  var cave = Cave()
  at = Cell(31, 14)
  cave.carve([Cell(30, 14), at])
  for _ in 0..2 { cave.tick() }
  expect about_filling(cave, at) == "Fill in this gallery of 1 place."
  expect about_filling(cave, Cell(30, 14)) == "Click a gallery to fill it in."

  var emptied = copy cave
  emptied.mark_or_keep(at)
  expect about_filling(emptied, at) == "Closed. Click to keep it."

  while cave.stock.shelved_at(at) is none {
    expect cave.stock.now < 10 * day
    cave.tick()
  }

  expect about_filling(cave, at) == "Fill in this gallery of 1 place, and move its 1 wheel."
  cave.mark_or_keep(at)
  expect about_filling(cave, at) == "Closed, with 1 wheel to move. Click to keep it."
}

// One batch leaves the opening cave no room, and each cell that's carved then makes room for a
// wheel.
test "a batch's notice goes by the room for all four, and a second press by the room for one" {
  var cave = Cave()
  room = each(0..=4)
  _ = cave.ask_for_extra_batch()
  for _ in 0..hour { cave.tick() }
  cave.carve(List.filled_by(room + 1, step => Cell(30 + step, 14)))
  for _ in 0..hour {
    if not cave.drills.is_empty() { cave.tick() }
  }

  expect (cave.stock.wheels.size, cave.tunnels().capacity()) == (188, 211 + room)
  expect about_batch(cave, :gouda)
    == if room >= 4 {
      "The dairy is making 4 more wheels of Gouda."
    } else {
      "The dairy will make 4 more wheels of Gouda as room allows."
    }

  expect about_batch(cave, none)
    == if room >= 1 {
      "The dairy is still on the last batch."
    } else {
      "The last batch is waiting for room."
    }
}
