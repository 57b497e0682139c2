// Where every wheel is. Other modules can only change a Stock through these methods, so the rules
// here hold whatever the shuttles do.
import ./calendar
import ./cell { Cell }
import ./cheese { Cheese }

// `from` is where the wheel was when this tick began, and `before` is where it was a tick earlier.
// One that isn't shelved is on a shuttle or a ramp.
pub data Wheel { id: Int, cheese: Cheese, from: Cell, before: Cell, is_shelved: Bool = false }

pub type Stock {
  pub readonly now: Int,
  pub readonly wheels: Map<Cell, Wheel> = Map(),
  pub readonly received: Int = 0,
  pub readonly shipped: Int = 0,
}
  // Each wheel has exactly one place: none is lost, and none is in two cells.
  claim @wheels.size == @received - @shipped
  claim every a, one in @wheels {
    every b, other in @wheels { a == b or one.id != other.id }
  }
  claim every _, wheel in @wheels { wheel.id < @received }
  // None passes through another. In a tick, a wheel goes no farther than the next cell, and it has
  // both cells to itself.
  claim every at, wheel in @wheels { wheel.from == at or wheel.from.is_beside(at) }
  claim every a, one in @wheels {
    every b, other in @wheels { a == b or (one.from != b and one.from != other.from) }
  }

pub fn Stock.new(now: Int) -> Stock { Stock { now } }

// Whether no wheel is in this cell, or on its way out of it.
pub fn Stock.is_clear(self, cell: Cell) -> Bool {
  not @wheels.has(cell) and @wheels.all((_, wheel) => wheel.from != cell)
}

// Takes in a new wheel, if the cell is clear.
pub fn Stock.receive(edit self, at: Cell, cheese: Cheese) -> Bool {
  claim result == old @is_clear(at)
  claim if result { @wheels.get(at)?.cheese == cheese } else { identical(self, old self) }
  claim every cell, wheel in old @wheels { @wheels.get(cell) == wheel }

  if not @is_clear(at) { return false }
  @wheels[at] = Wheel { id: @received, cheese, from: at, before: at }
  @received += 1
  true
}

// Moves a wheel to a clear cell beside it, unless it has already moved in this tick.
pub fn Stock.move(edit self, from: Cell, to: Cell) -> Bool {
  claim result == old (@wheels.get(from)?.from == from and from.is_beside(to) and @is_clear(to))
  claim if result {
    @wheels.get(to) == old @wheels.get(from) and not @wheels.has(from)
  }

  claim if not result { identical(self, old self) }
  claim every cell, wheel in old @wheels { cell == from or @wheels.get(cell) == wheel }

  wheel = @wheels.get(from) else return false
  if wheel.from != from or not from.is_beside(to) or not @is_clear(to) { return false }
  _ = @wheels.swap_remove(from)
  @wheels[to] = wheel
  true
}

// This is the only way out of the cave, and an unripe wheel is refused.
pub fn Stock.ship(edit self, at: Cell) -> Wheel? {
  claim (result is not none) == (old @wheels.get(at) is some(wheel) and wheel.cheese.is_ripe(@now))
  claim if result is some(gone) {
    @now - gone.cheese.made >= gone.cheese.kind.days_to_ripen * calendar.day
  }

  claim if result is none {
    identical(self, old self)
  } else {
    result == old @wheels.get(at) and not @wheels.has(at)
  }

  claim every cell, wheel in old @wheels { cell == at or @wheels.get(cell) == wheel }

  if not (try @wheels.get(at)).cheese.is_ripe(@now) { return none }
  @shipped += 1
  @wheels.swap_remove(at)
}

pub fn Stock.set_shelved(edit self, at: Cell, is_shelved: Bool) {
  claim every cell, wheel in old @wheels {
    @wheels.get(cell) == (if cell == at { Wheel { ..wheel, is_shelved } } else { wheel })
  }

  if edit @wheels.get(at) is some(wheel) { wheel.is_shelved = is_shelved }
}

pub fn Stock.order(edit self, at: Cell) {
  claim every cell, wheel in old @wheels {
    @wheels.get(cell)
      == (if cell == at { Wheel { ..wheel, cheese: wheel.cheese.ordered(@now) } } else { wheel })
  }

  if edit @wheels.get(at) is some(wheel) { wheel.cheese = wheel.cheese.ordered(@now) }
}

// Begins the next tick, in which each wheel lets go of the cell that it has left.
pub fn Stock.tick(edit self) {
  claim @now == old @now + 1
  claim every at, wheel in old @wheels {
    @wheels.get(at) == Wheel { ..wheel, from: at, before: wheel.from }
  }

  @now += 1
  for at, edit wheel in @wheels {
    wheel.before = wheel.from
    wheel.from = at
  }
}
