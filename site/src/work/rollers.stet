// The wheels that move without a shuttle: along the chute and the hoist, and down a gallery that's
// been lengthened or joined.
import ../rules/cell { Cell }
import ../rules/shelf { Shelf }
import ../rules/stock { Stock }
import ../rules/tunnels { Lane, Tunnels }

pub fn convey(edit stored: Stock, ramp: [Cell]) {
  for step in reverse 1..ramp.size { _ = stored.move(ramp[step - 1], ramp[step]) }
}

// A gallery's floor slopes to its back, or to its middle if both ends are open. So the free room is
// always by a door. Wheels don't roll into the cells in `blocked`, which the shuttles need.
pub fn settle(edit stored: Stock, lane: Lane, blocked: [Cell]) {
  free = lane.cells.count(at => stored.shelved_at(at) is none)
  var goal = if lane.is_through() { free / 2 } else { free }
  for depth in shelved_depths(stored, lane) {
    (from, to) = (lane.cells[depth], lane.cells[depth + (goal - depth).clamp(-1, 1)])
    if from != to and not blocked.has(to) { _ = stored.move(from, to) }
    goal += 1
  }
}

// How a lane would look with just these wheels in it, once they've stopped rolling. A through
// gallery is settled from its first lane, so an odd free cell ends up at the other door.
pub fn at_rest(galleries: Tunnels, number: Int, held: [Int]) -> Shelf {
  lane = galleries.lanes[number]
  free = lane.cells.size - held.size
  gap = match lane.twin {
    none => free
    some(twin) => if number < twin { free / 2 } else { free - free / 2 }
  }

  Shelf {
    dues: List.filled_by(lane.cells.size, depth => held.get(depth - gap)),
    is_through: lane.is_through(),
  }
}

fn shelved_depths(stored: Stock, lane: Lane) -> List<Int> {
  var depths = List<Int>()
  for depth, at in lane.cells {
    if stored.shelved_at(at) is not none { depths.push(depth) }
  }

  depths
}
