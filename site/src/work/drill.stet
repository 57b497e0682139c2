// A drill works its way along a route that someone has drawn.
import ../rules/cell { Cell }
import ../rules/stock { Stock }

pub const ticks_per_cell = 2

// `route` is what's left, beginning with the cell that the drill is in.
pub data Drill { route: List<Cell>, ticks_spent: Int = 0 }

pub fn Drill.is_done(self) -> Bool { @route.size < 2 }

// It gives up if the route can't be cut.
pub fn Drill.tick(edit self, edit stored: Stock) {
  claim if (old stored).has_room_to_dig() { stored.has_room_to_dig() }

  @ticks_spent += 1
  if @ticks_spent < ticks_per_cell { return }
  @ticks_spent = 0
  if stored.cut(@route[0], @route[1]) { _ = @route.remove(0) } else { @route.clear() }
}
