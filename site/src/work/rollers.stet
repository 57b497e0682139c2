// The wheels that move without a shuttle: along the chute and the hoist, and down a gallery that's
// been lengthened or joined.
import ../rules/cell { Cell }
import ../rules/cheese { Cheese }
import ../rules/shelf { Shelf }
import ../rules/stock { Stock }
import ../rules/tunnels { Lane, Tunnels }

part proofs/rollers

pub fn convey(edit stored: Stock, ramp: [Cell]) {
  for step in reverse 1..ramp.size { _ = stored.move(ramp[step - 1], ramp[step]) }
}

// A gallery's floor slopes to its back, or to its middle if both ends are open. So the free room is
// always by a door. Wheels don't roll into the cells in `blocked`, which the shuttles need.
pub fn settle(edit stored: Stock, galleries: Tunnels, number: Int, blocked: [Cell]) {
  lane = galleries.lanes[number]
  held = lane.cells.filter_map(at => stored.shelved_at(at)?.due)
  var goal = gap_at_door(galleries, number, held)
  for depth in shelved_depths(stored, lane) {
    (from, to) = (lane.cells[depth], lane.cells[depth + (goal - depth).clamp(-1, 1)])
    if from != to and not blocked.has(to) { _ = stored.move(from, to) }
    goal += 1
  }
}

// How a lane would look with just these wheels in it, once they've stopped rolling.
pub fn at_rest(galleries: Tunnels, number: Int, held: [Int]) -> Shelf {
  claim lies_in_row(result, held, gap_at_door(galleries, number, held))

  (lane, gap) = (galleries.lanes[number], gap_at_door(galleries, number, held))
  Shelf {
    dues: List.filled_by(lane.cells.size, depth => held.get(depth - gap)),
    is_through: lane.is_through(),
    is_closed: galleries.is_closed(lane),
  }
}

// A through gallery's odd free cell goes to the door that can take the later wheel harmlessly. That
// door can take any that the other could, so the last place is never at the wrong end.
fn gap_at_door(galleries: Tunnels, number: Int, held: [Int]) -> Int {
  // The row fits, so the wheels can always lie as `is_at_rest` has them.
  spec places = galleries.lanes[number].cells.size
  claim if held.size <= places { 0 <= result <= places - held.size }

  free = galleries.lanes[number].cells.size - held.size
  twin = galleries.lanes[number].twin else return free
  if free % 2 == 0 { return free / 2 }
  has_odd_cell = (latest_harmless(held), number) > (latest_harmless(held.reversed()), twin)
  if has_odd_cell { free / 2 + 1 } else { free / 2 }
}

fn latest_harmless(held: [Int]) -> Int {
  claim every due: Int {
    (due > result) == any i in 0..held.size {
      held[i] < due and any j in i..held.size { held[j] > held[i] }
    }
  }

  Shelf { dues: held.map(due => some(due)), is_through: true }.latest_harmless()
}

fn shelved_depths(stored: Stock, lane: Lane) -> List<Int> {
  var depths = List<Int>()
  for depth, at in lane.cells {
    if stored.shelved_at(at) is not none { depths.push(depth) }
  }

  depths
}

// Whether the wheels have stopped rolling, in each lane that a gallery is settled from.
spec fn is_at_rest(stored: Stock) -> Bool {
  every number, seen in stored.shelves() {
    if (stored.tunnels.lanes[number].twin else number) >= number {
      lies_in_row(seen, seen.held(), gap_at_door(stored.tunnels, number, seen.held()))
    }
  }
}

// Whether just these wheels lie there, one behind another, after this many free cells.
spec fn lies_in_row(seen: Shelf, held: [Int], gap: Int) -> Bool {
  every depth, due in seen.dues { due == held.get(depth - gap) }
}

// Once the wheels have stopped rolling, the rule on burial allows some door if any place is free
// outside the closed galleries. Otherwise a shuttle could circle for good.
pub proof fn some_door_is_allowed(stored: Stock, new: Cheese) {
  claim if is_at_rest(stored) and any seen in stored.shelves() { seen.has_free_place() } {
    any lane in 0..stored.tunnels.lanes.size { shelf.is_fair(stored.shelves(), lane, new.due) }
  }

  if not is_at_rest(stored) { return }
  prove every number, seen in stored.shelves() {
    if seen.has_free_place() {
      any door in stored.shelves() { stands_in_for(door, seen, new.due) }
    }
  } by {
    free_place_has_door(stored, number, new)
  }
}
