// The parts of the cave that never change. The shuttles' track is a one-way loop: down the west
// shaft, along the bottom, up the east shaft and back along the top.
import ./cell { Cell }

pub const width = 44
pub const depth = 20

pub const west = 13
pub const east = 30
pub const top = 2
pub const bottom = 16

pub fn is_on_track(cell: Cell) -> Bool {
  is_in_shaft = (cell.x == west or cell.x == east) and top <= cell.y <= bottom
  is_in_shaft or ((cell.y == top or cell.y == bottom) and west <= cell.x <= east)
}

// The ground above the track is too soft for galleries.
pub fn is_sound_rock(cell: Cell) -> Bool {
  0 <= cell.x < width and top <= cell.y < depth and not is_on_track(cell)
}
