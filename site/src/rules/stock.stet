// Where every wheel is. Other modules can only change a Stock through these methods, so the rules
// here hold whatever the shuttles do.
import ./calendar
import ./cell { Cell }
import ./cheese { Cheese }
import ./shelf { Shelf }
import ./tunnels { Lane, Tunnels }

part proofs/stock

// `from` is where the wheel was when this tick began, and `before` is where it was a tick earlier.
// One that isn't shelved is on a shuttle or a ramp.
pub data Wheel { id: Int, cheese: Cheese, from: Cell, before: Cell, is_shelved: Bool = false }

pub type Stock {
  pub readonly now: Int,
  // The stock keeps the galleries itself, so that nobody can have a rule judged by other ones.
  // They're frozen so that a shuttle can look at them while it moves a wheel, without a copy.
  pub readonly tunnels: Frozen<Tunnels>,
  pub readonly wheels: Map<Cell, Wheel> = Map(),
  pub readonly received: Int = 0,
  pub readonly shipped: Int = 0,
}
  // Each wheel has exactly one place: none is lost, and none is in two cells.
  claim @wheels.size == @received - @shipped
  claim every a, one in @wheels {
    every b, other in @wheels { a == b or one.id != other.id }
  }
  claim every _, wheel in @wheels { wheel.id < @received }
  // None passes through another. In a tick, a wheel goes no farther than the next cell, and it has
  // both cells to itself.
  claim every at, wheel in @wheels { wheel.from == at or wheel.from.is_beside(at) }
  claim every a, one in @wheels {
    every b, other in @wheels { a == b or (one.from != b and one.from != other.from) }
  }
  // None passes through a wall, and none is shelved outside a gallery.
  claim every at, wheel in @wheels { wheel.from == at or @tunnels.is_open(wheel.from, at) }
  claim every at, wheel in @wheels {
    if wheel.is_shelved {
      any lane in @tunnels.lanes { lane.cells.has(at) }
    }
  }

pub fn Stock.new(now: Int, take galleries: Tunnels) -> Stock {
  Stock { now, tunnels: Frozen.of(galleries) }
}

// Cuts the wall between two cells, if the galleries allow it.
pub fn Stock.cut(edit self, from: Cell, to: Cell) -> Bool {
  claim identical(self, Stock { ..old self, tunnels: @tunnels })
  claim @tunnels.grew_from(old @tunnels)
  claim if old @has_room_to_dig() { @has_room_to_dig() }

  var galleries = @tunnels.value
  is_cut = galleries.cut(from, to)
  @tunnels = Frozen.of(galleries)
  is_cut
}

pub fn Stock.mark_or_keep(edit self, lane: Int) {
  require 0 <= lane < @tunnels.lanes.size
  claim identical(self, Stock { ..old self, tunnels: @tunnels })
  claim @tunnels.has_switched(old @tunnels, lane)
  claim @tunnels.unmarked_capacity()
    >= old @tunnels.unmarked_capacity()
      - (if old @tunnels.lanes[lane].turn is none { @tunnels.lanes[lane].cells.size } else { 0 })
  claim if old @has_room_to_dig() { @has_room_to_dig() }

  var galleries = @tunnels.value
  galleries.mark_or_keep(lane)
  @tunnels = Frozen.of(galleries)
}

// Closes each waiting gallery that there's room to do without.
pub fn Stock.close_galleries(edit self) {
  claim identical(self, Stock { ..old self, tunnels: @tunnels })
  claim @tunnels.has_closed(old @tunnels, @wheels.size)
  claim if old @has_room_to_dig() { @has_room_to_dig() }

  if not @tunnels.can_close(@wheels.size) { return }
  var galleries = @tunnels.value
  galleries.close(@wheels.size)
  @tunnels = Frozen.of(galleries)
}

// Turns a lane's gallery to rock, if it's closed and no wheel is in it or on its way out.
pub fn Stock.fill(edit self, lane: Int) -> Bool {
  require 0 <= lane < @tunnels.lanes.size
  claim identical(self, Stock { ..old self, tunnels: @tunnels })
  spec is_empty = every at, wheel in old @wheels {
    every cell in old @tunnels.lanes[lane].cells { at != cell and wheel.from != cell }
  }

  claim result == (is_empty and old @tunnels.is_closed(@tunnels.lanes[lane]))
  claim if result { @tunnels.is_without(old @tunnels, lane) } else { identical(self, old self) }
  claim if old @has_room_to_dig() { @has_room_to_dig() }

  if not @tunnels.is_closed(@tunnels.lanes[lane]) { return false }
  if not @tunnels.lanes[lane].cells.all(at => @is_clear(at)) { return false }
  var galleries = @tunnels.value
  galleries.fill(lane)
  @tunnels = Frozen.of(galleries)
  true
}

// A closed gallery is no part of the room. With no wheels, there's nothing to dig for.
pub spec fn Stock.has_room_to_dig(self) -> Bool {
  @wheels.size == 0 or @tunnels.has_room_to_dig(@wheels.size, @tunnels.closed_turn)
}

// Whether no wheel is in this cell, or on its way out of it.
pub fn Stock.is_clear(self, cell: Cell) -> Bool {
  claim result == every at, wheel in @wheels { at != cell and wheel.from != cell }

  not @wheels.has(cell) and @wheels.all((_, wheel) => wheel.from != cell)
}

// Takes in a new wheel, if the cell is clear.
pub fn Stock.receive(edit self, at: Cell, cheese: Cheese) -> Bool {
  claim identical(self, Stock { ..old self, wheels: @wheels, received: @received })
  claim result == old @is_clear(at)
  claim if result { @wheels.get(at)?.cheese == cheese } else { identical(self, old self) }
  claim every cell, wheel in old @wheels { @wheels.get(cell) == wheel }

  if not @is_clear(at) { return false }
  @wheels[at] = Wheel { id: @received, cheese, from: at, before: at }
  @received += 1
  true
}

// Moves a wheel to a clear cell beside it, unless there's a wall between them or it has already
// moved in this tick. A shelved wheel can only roll along its own gallery.
pub fn Stock.move(edit self, from: Cell, to: Cell) -> Bool {
  claim identical(self, Stock { ..old self, wheels: @wheels })
  claim result
    == old (@wheels.get(from) is some(wheel)
      and wheel.from == from
      and from.is_beside(to)
      and @is_clear(to)
      and (@tunnels.runs_between(from, to)
        or (not wheel.is_shelved and @tunnels.is_open(from, to))))
  claim if result {
    @wheels.get(to) == old @wheels.get(from) and not @wheels.has(from)
  }

  claim if not result { identical(self, old self) }
  claim every cell, wheel in old @wheels { cell == from or @wheels.get(cell) == wheel }

  // So no move goes round the rule on burial: each gallery holds the same wheels, in the same
  // order.
  claim every lane in @tunnels.lanes {
    lineup(@wheels, lane.cells) == lineup(old @wheels, lane.cells)
  }

  wheel = @wheels.get(from) else return false
  if wheel.from != from or not from.is_beside(to) or not @is_clear(to) { return false }
  has_way = if wheel.is_shelved {
    @tunnels.runs_between(from, to)
  } else {
    @tunnels.is_open(from, to)
  }

  if not has_way { return false }
  _ = @wheels.swap_remove(from)
  @wheels[to] = wheel
  prove every lane in @tunnels.lanes {
    lineup(@wheels, lane.cells) == lineup(old @wheels, lane.cells)
  } by {
    lineup_outlasts_move(old @wheels, @wheels, lane.cells, from, to)
  }

  true
}

// The wheels that are shelved in these cells, in order.
spec fn lineup(wheels: Map<Cell, Wheel>, cells: [Cell]) -> List<Wheel> {
  cells.filter_map(at => if_shelved(wheels, at))
}

spec fn if_shelved(wheels: Map<Cell, Wheel>, at: Cell) -> Wheel? {
  if wheels.get(at) is some(wheel) and wheel.is_shelved { wheel } else { none }
}

// This is the only way out of the cave, and an unripe wheel is refused.
pub fn Stock.ship(edit self, at: Cell) -> Wheel? {
  claim identical(self, Stock { ..old self, wheels: @wheels, shipped: @shipped })
  claim (result is not none) == (old @wheels.get(at) is some(wheel) and wheel.cheese.is_ripe(@now))
  claim if result is some(gone) {
    @now - gone.cheese.made >= gone.cheese.kind.days_to_ripen * calendar.day
  }

  claim if result is none {
    identical(self, old self)
  } else {
    result == old @wheels.get(at) and not @wheels.has(at)
  }

  claim every cell, wheel in old @wheels { cell == at or @wheels.get(cell) == wheel }

  if not (try @wheels.get(at)).cheese.is_ripe(@now) { return none }
  @shipped += 1
  @wheels.swap_remove(at)
}

pub fn Stock.shelved_at(self, cell: Cell) -> Cheese? {
  // The claims about shelving rest on this, so it mustn't overlook a wheel, or see one too many.
  claim every at, wheel in @wheels {
    if at == cell and wheel.is_shelved { result == wheel.cheese }
  }

  claim if @wheels.get(cell)?.is_shelved != true { result is none }

  wheel = try @wheels.get(cell)
  if wheel.is_shelved { wheel.cheese } else { none }
}

// There's one for each lane, in the same order.
pub fn Stock.shelves(self) -> List<Shelf> {
  claim result.size == @tunnels.lanes.size
  claim every number, lane in @tunnels.lanes { result[number] == @shelf(lane) }

  @tunnels.lanes.map(lane => @shelf(lane))
}

fn Stock.shelf(self, lane: Lane) -> Shelf {
  claim result.dues.size == lane.cells.size and result.is_through == (lane.twin is not none)
  claim result.is_closed == @tunnels.is_closed(lane)
  claim every depth, cell in lane.cells { result.dues[depth] == @shelved_at(cell)?.due }

  Shelf {
    dues: lane.cells.map(cell => @shelved_at(cell)?.due),
    is_through: lane.is_through(),
    is_closed: @tunnels.is_closed(lane),
  }
}

// Sets down the wheel that's been carried to this depth of a lane, if that's still a fair place for
// it. This is the only way that a wheel gets shelved. Fairness is judged from the door, so the
// wheel has to be in front of all that are shelved there.
pub fn Stock.shelve(edit self, lane: Int, depth: Int) -> Bool {
  require 0 <= lane < @tunnels.lanes.size and 0 <= depth < @tunnels.lanes[lane].cells.size
  spec cell = old @tunnels.lanes[lane].cells[depth]
  spec is_foremost = every ahead in 0..=depth {
    old @shelved_at(@tunnels.lanes[lane].cells[ahead]) is none
  }

  claim identical(self, Stock { ..old self, wheels: @wheels })
  claim result
    == (is_foremost
      and old (@wheels.get(cell) is some(wheel)
        and shelf.is_fair(@shelves(), lane, wheel.cheese.due)))
  claim every at, wheel in old @wheels {
    @wheels.get(at) == Wheel { ..wheel, is_shelved: wheel.is_shelved or (result and at == cell) }
  }

  // No wheel is set down in a closed gallery, by either door.
  claim every closed in @tunnels.lanes {
    if result and @tunnels.is_closed(closed) { not closed.cells.has(cell) }
  }

  // Nothing is buried in a dead end while a whole gallery stands empty.
  claim if result and not @tunnels.lanes[lane].is_through() and old @has_empty_lane() {
    every behind in @tunnels.lanes[lane].cells {
      if (old self).shelved_at(behind) is some(other) and @shelved_at(cell) is some(cheese) {
        cheese.due <= other.due
      }
    }
  }

  // Nor is any wheel newly buried then in a joined gallery, and the wheel itself never is.
  claim if old @has_empty_lane() {
    every place in 0..@tunnels.lanes[lane].cells.size {
      if @is_buried(@tunnels.lanes[lane], place) { old @is_buried(@tunnels.lanes[lane], place) }
    }
  }

  claim if result { not @is_buried(@tunnels.lanes[lane], depth) }

  spot = @tunnels.lanes[lane].cells[depth]
  carried = @wheels.get(spot) else return false
  if @tunnels.lanes[lane].cells[..depth + 1].any(at => @shelved_at(at) is not none) { return false }
  if not shelf.allowed_lanes(@shelves(), carried.cheese.due).has(lane) { return false }

  proof empty_lane_is_harmless(self, carried.cheese.due)
  prove if @has_empty_lane() {
    not @shelf(@tunnels.lanes[lane]).is_in_front_of_sooner(carried.cheese.due)
  }

  @wheels[spot] = Wheel { ..carried, is_shelved: true }
  prove @shelved_at(spot) == carried.cheese
  prove every place, at in @tunnels.lanes[lane].cells {
    place == depth or @shelved_at(at) == old @shelved_at(at)
  }

  // No sooner wheel was shut in at the back, so this one can't be what buries it.
  prove every place, at in @tunnels.lanes[lane].cells {
    if old @has_empty_lane()
        and old @shelved_at(at) is some(other)
        and other.due < carried.cheese.due {
      @tunnels.lanes[lane].twin is not none and every i in place..@tunnels.lanes[lane].cells.size {
        not (old self).is_later(@tunnels.lanes[lane].cells[i], other.due)
      }
    }
  }

  true
}

// Whether a later wheel is shelved between this one and each of its gallery's doors.
spec fn Stock.is_buried(self, lane: Lane, depth: Int) -> Bool {
  @shelved_at(lane.cells[depth]) is some(cheese)
    and (any i in 0..depth { @is_later(lane.cells[i], cheese.due) })
    and (lane.twin is none
      or any i in depth..lane.cells.size { @is_later(lane.cells[i], cheese.due) })
}

spec fn Stock.is_later(self, at: Cell, due: Int) -> Bool {
  @shelved_at(at) is some(cheese) and cheese.due > due
}

spec fn Stock.has_empty_lane(self) -> Bool {
  any lane in @tunnels.lanes {
    not @tunnels.is_closed(lane) and every cell in lane.cells { not @wheels.has(cell) }
  }
}

pub fn Stock.lift(edit self, at: Cell) {
  claim identical(self, Stock { ..old self, wheels: @wheels })
  claim every cell, wheel in old @wheels {
    @wheels.get(cell) == Wheel { ..wheel, is_shelved: wheel.is_shelved and cell != at }
  }

  if edit @wheels.get(at) is some(wheel) { wheel.is_shelved = false }
}

pub fn Stock.order(edit self, at: Cell) {
  claim identical(self, Stock { ..old self, wheels: @wheels })
  claim every cell, wheel in old @wheels {
    @wheels.get(cell)
      == (if cell == at { Wheel { ..wheel, cheese: wheel.cheese.ordered(@now) } } else { wheel })
  }

  if edit @wheels.get(at) is some(wheel) { wheel.cheese = wheel.cheese.ordered(@now) }
}

// Begins the next tick, in which each wheel lets go of the cell that it has left.
pub fn Stock.tick(edit self) {
  claim @now == old @now + 1
  claim identical(self, Stock { ..old self, wheels: @wheels, now: @now })
  claim every at, wheel in old @wheels {
    @wheels.get(at) == Wheel { ..wheel, from: at, before: wheel.from }
  }

  @now += 1
  for at, edit wheel in @wheels {
    wheel.before = wheel.from
    wheel.from = at
  }
}
