// A finger can't point without touching, so its first tap on a wheel only reads it.
import ../rules/cell { Cell }
import ./cave { Cave }

// `wheel` is an id, so a reading goes wherever its wheel does, and never passes to another.
pub type Reading { wheel: Int? = none }

pub fn Reading.new() -> Reading { Reading {} }

// The cell that its wheel is drawn in. It's none once that's been sold.
pub fn Reading.seen_at(self, cave: Cave) -> Cell? {
  claim every _, one in cave.stock.wheels { (one.id == @wheel) == (one.from == result) }
  claim (result is none) == every _, one in cave.stock.wheels { one.id != @wheel }

  cave.where_seen(try @wheel)
}

// Reads the wheel in this place, and orders it if it was being read already.
pub fn Reading.tap(edit self, edit cave: Cave, at: Cell) {
  claim @wheel == old cave.stock.wheels.get(at)?.id
  claim every place, one in old cave.stock.wheels {
    cave.stock.wheels.get(place)?.cheese
      == (if place == at and one.id == old @wheel {
        one.cheese.ordered(cave.stock.now)
      } else {
        one.cheese
      })
  }

  tapped = cave.stock.wheels.get(at)?.id
  if tapped == @wheel { cave.order(at) }
  @wheel = tapped
}
