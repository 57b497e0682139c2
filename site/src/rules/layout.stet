// The parts of the cave that never change. The shuttles' track is a one-way loop: down the west
// shaft, along the bottom, up the east shaft and back along the top.
import ./cell { Cell, is_step }

pub const width = 44
pub const depth = 20

pub const west = 13
pub const east = 30
pub const top = 2
pub const bottom = 16

pub fn is_on_track(cell: Cell) -> Bool {
  is_in_shaft = (cell.x == west or cell.x == east) and top <= cell.y <= bottom
  is_in_shaft or ((cell.y == top or cell.y == bottom) and west <= cell.x <= east)
}

// The ground above the track is too soft for galleries.
pub fn is_sound_rock(cell: Cell) -> Bool {
  0 <= cell.x < width and top <= cell.y < depth and not is_on_track(cell)
}

pub fn next_on_track(cell: Cell) -> Cell {
  claim if is_on_track(cell) { is_on_track(result) and result.is_beside(cell) }

  if cell.x == west and cell.y < bottom { return cell.shifted(0, 1) }
  if cell.y == bottom and cell.x < east { return cell.shifted(1, 0) }
  if cell.x == east and cell.y > top { return cell.shifted(0, -1) }
  cell.shifted(-1, 0)
}

pub const track_length = 2 * (east - west + bottom - top)

// How many steps a shuttle takes from one cell of the track to another.
pub fn track_distance(from: Cell, to: Cell) -> Int {
  (steps_from_intake(to) - steps_from_intake(from)).floor_mod(track_length)
}

fn steps_from_intake(cell: Cell) -> Int {
  direct = cell.x - west + cell.y - top
  if cell.x == west or cell.y == bottom { direct } else { track_length - direct }
}

expect track_distance(Cell(13, 15), Cell(30, 15)) == 19
expect track_distance(Cell(13, 5), Cell(13, 4)) == 61

// Wheels come down the chute from the dairy to the intake, and go up the hoist from the outlet to
// the shop. Each list is in the order that a wheel travels.
pub const intake = Cell(west, top)
pub const outlet = Cell(east, top)
pub const chute = ramp(intake, -1).reversed()
pub const hoist = ramp(outlet, 1)

// Three cells up to the meadow, and seven along it.
fn ramp(foot: Cell, across: Int) -> List<Cell> {
  List.filled_by(10, step => foot.shifted(max(Int(step) - 2, 0) * across, -1 - min(step, 2)))
}

const way_in = chute + [intake]
const way_out = [outlet] + hoist

// Whether the track, the chute or the hoist runs from one cell to the other. Each is one-way.
pub fn leads(from: Cell, to: Cell) -> Bool {
  (is_on_track(from) and next_on_track(from) == to)
    or is_step(way_in, from, to)
    or is_step(way_out, from, to)
}

// Each shuttle sleeps in a bay of its own, above the track.
pub const bays = List.filled_by(12, number => Cell(west + 3 + number, top - 1))
