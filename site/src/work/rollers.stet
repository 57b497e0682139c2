// The wheels that move without a shuttle: along the chute and the hoist, and down a gallery that's
// been lengthened or joined.
import ../rules/cell { Cell }
import ../rules/shelf { Shelf }
import ../rules/stock { Stock }
import ../rules/tunnels { Lane, Tunnels }

pub fn convey(edit stored: Stock, ramp: [Cell]) {
  for step in reverse 1..ramp.size { _ = stored.move(ramp[step - 1], ramp[step]) }
}

// A gallery's floor slopes to its back, or to its middle if both ends are open. So the free room is
// always by a door. Wheels don't roll into the cells in `blocked`, which the shuttles need.
pub fn settle(edit stored: Stock, galleries: Tunnels, number: Int, blocked: [Cell]) {
  lane = galleries.lanes[number]
  held = lane.cells.filter_map(at => stored.shelved_at(at)?.due)
  var goal = gap_at_door(galleries, number, held)
  for depth in shelved_depths(stored, lane) {
    (from, to) = (lane.cells[depth], lane.cells[depth + (goal - depth).clamp(-1, 1)])
    if from != to and not blocked.has(to) { _ = stored.move(from, to) }
    goal += 1
  }
}

// How a lane would look with just these wheels in it, once they've stopped rolling.
pub fn at_rest(galleries: Tunnels, number: Int, held: [Int]) -> Shelf {
  (lane, gap) = (galleries.lanes[number], gap_at_door(galleries, number, held))
  Shelf {
    dues: List.filled_by(lane.cells.size, depth => held.get(depth - gap)),
    is_through: lane.is_through(),
  }
}

// A through gallery's odd free cell goes to the door that can take the later wheel harmlessly. That
// door can take any that the other could, so the last place is never at the wrong end.
fn gap_at_door(galleries: Tunnels, number: Int, held: [Int]) -> Int {
  free = galleries.lanes[number].cells.size - held.size
  twin = galleries.lanes[number].twin else return free
  if free % 2 == 0 { return free / 2 }
  has_odd_cell = (latest_harmless(held), number) > (latest_harmless(held.reversed()), twin)
  if has_odd_cell { free / 2 + 1 } else { free / 2 }
}

fn latest_harmless(held: [Int]) -> Int {
  Shelf { dues: held.map(due => some(due)), is_through: true }.latest_harmless()
}

fn shelved_depths(stored: Stock, lane: Lane) -> List<Int> {
  var depths = List<Int>()
  for depth, at in lane.cells {
    if stored.shelved_at(at) is not none { depths.push(depth) }
  }

  depths
}
