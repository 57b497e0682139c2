// The galleries that have been cut in the rock.
import ./cell { Cell, is_step }
import ./layout

part proofs/tunnels

// A longer dead end would keep a shuttle away for too much of the day.
pub const longest_dead_end = 16

// A lane is a gallery as it's seen from one of its doors, which is a cell of the track. A dead end
// is one lane. A gallery that's open at both ends is two, and each is the other's `twin`. A gallery
// that's marked to be filled in has a `turn`. The first mark gets turn 1, and none is given twice.
pub data Lane { door: Cell, cells: List<Cell>, twin: Int? = none, turn: Int? = none }

pub fn Lane.is_through(self) -> Bool { @twin is not none }

pub fn Lane.is_marked(self) -> Bool { @turn is not none }

// Its length, unless it's one of the galleries that go by this turn.
fn Lane.length_after(self, turn: Int) -> Int {
  if @turn is some(own) and own <= turn { 0 } else { @cells.size }
}

// A marked gallery is closed once `closed_turn` has reached its turn, and is waiting until then. So
// they close in the order they were marked.
pub type Tunnels {
  pub readonly lanes: List<Lane> = [],
  pub readonly last_turn: Int = 0,
  pub readonly closed_turn: Int = 0,
}
  claim 0 <= @closed_turn <= @last_turn
  claim every lane in @lanes {
    if lane.turn is some(turn) { 1 <= turn <= @last_turn }
  }
  // A shuttle can reach all of every gallery from the track.
  claim every lane in @lanes { layout.is_on_track(lane.door) }
  claim every lane in @lanes { lane.cells.size > 0 and lane.cells[0].is_beside(lane.door) }
  claim every lane in @lanes { is_unbroken(lane.cells) }
  // Galleries stay in the rock, and off the track.
  claim every lane in @lanes {
    every cell in lane.cells { layout.is_sound_rock(cell) }
  }
  // The two lanes of a joined gallery have the same cells, in opposite orders.
  claim every number, lane in @lanes {
    if lane.twin is some(twin) {
      0 <= twin < @lanes.size
        and twin != number
        and @lanes[twin].twin == number
        and are_mirrored(lane.cells, @lanes[twin].cells)
        and @lanes[twin].turn == lane.turn
    }
  }
  // No gallery runs into itself, or into another.
  claim every lane in @lanes { has_no_repeats(lane.cells) }
  claim every a, one in @lanes {
    every b, other in @lanes { a == b or one.twin == b or are_apart(one.cells, other.cells) }
  }
  // A gallery is at most two dead ends long.
  claim every lane in @lanes {
    lane.cells.size <= (if lane.twin is none { longest_dead_end } else { 2 * longest_dead_end })
  }

spec fn is_unbroken(cells: [Cell]) -> Bool {
  every i in 1..cells.size { cells[i].is_beside(cells[i - 1]) }
}

spec fn are_mirrored(one: [Cell], other: [Cell]) -> Bool {
  one.size == other.size and every i in 0..one.size { one[i] == other[one.size - 1 - i] }
}

pub spec fn has_no_repeats(cells: [Cell]) -> Bool {
  every i in 0..cells.size {
    every j in 0..cells.size { i == j or cells[i] != cells[j] }
  }
}

spec fn are_apart(one: [Cell], other: [Cell]) -> Bool {
  every i in 0..one.size {
    every j in 0..other.size { one[i] != other[j] }
  }
}

pub fn Tunnels.new() -> Tunnels { Tunnels {} }

pub fn Tunnels.is_uncut(self, cell: Cell) -> Bool {
  layout.is_sound_rock(cell) and not @lanes.any(lane => lane.cells.has(cell))
}

pub fn Tunnels.is_same_gallery(self, lane: Int, other: Int) -> Bool {
  lane == other or @lanes[lane].twin == other
}

// Whether these are cells of one gallery, with no wall between them.
pub fn Tunnels.runs_between(self, from: Cell, to: Cell) -> Bool {
  // It's one step in each lane that has either cell, so it never leads into another gallery, or
  // across a bend.
  claim if result {
    every lane in @lanes {
      every depth, cell in lane.cells {
        (cell != from or is_next_to(lane.cells, depth, to))
          and (cell != to or is_next_to(lane.cells, depth, from))
      }
    }
  }

  prove every a in 0..@lanes.size {
    every b in 0..@lanes.size { steps_agree(@lanes[a].cells, @lanes[b].cells) }
  } by {
    lanes_agree(@lanes[a].cells, @lanes[b].cells)
  }

  @lanes.any(lane => is_step(lane.cells, from, to) or is_step(lane.cells, to, from))
}

pub spec fn is_next_to(cells: [Cell], depth: Int, other: Cell) -> Bool {
  (depth > 0 and cells[depth - 1] == other)
    or (depth + 1 < cells.size and cells[depth + 1] == other)
}

// Whether a wheel can be carried from one cell to the other without going through a wall.
pub fn Tunnels.is_open(self, from: Cell, to: Cell) -> Bool {
  layout.leads(from, to)
    or @is_doorway(from, to)
    or @is_doorway(to, from)
    or @runs_between(from, to)
}

fn Tunnels.is_doorway(self, door: Cell, mouth: Cell) -> Bool {
  @lanes.any(lane => lane.door == door and lane.cells[0] == mouth)
}

// A lane of the gallery that has this cell.
pub fn Tunnels.lane_at(self, cell: Cell) -> Int? { @lanes.find_where(lane => lane.cells.has(cell)) }

// The lane that comes to a dead end in this cell, unless it's marked and so can't be carved on.
pub fn Tunnels.dead_end_at(self, cell: Cell) -> Int? {
  @lanes.find_where(
    lane => not lane.is_through() and not lane.is_marked() and lane.cells.last() == cell
  )
}

// How many wheels the galleries can hold.
pub fn Tunnels.capacity(self) -> Int {
  claim result == @places(0)

  @capacity_after(0)
}

pub fn Tunnels.unmarked_capacity(self) -> Int {
  claim result == @places(@last_turn)

  @capacity_after(@last_turn)
}

// How many they can hold without those that go by this turn. A through gallery's cells are in two
// lanes.
fn Tunnels.capacity_after(self, turn: Int) -> Int {
  claim result == @places(turn)

  @lanes.sum(lane => lane.length_after(turn) * (if lane.is_through() { 1 } else { 2 })) / 2
}

spec fn Tunnels.places(self, turn: Int) -> Int { @lanes.sum(lane => halves(lane, turn)) / 2 }

// What a lane adds to the places, in halves of one.
spec fn halves(lane: Lane, turn: Int) -> Int {
  cells_left(lane, turn) + (if lane.twin is none { cells_left(lane, turn) } else { 0 })
}

spec fn cells_left(lane: Lane, turn: Int) -> Int {
  if (lane.turn else turn + 1) > turn { lane.cells.size } else { 0 }
}

// Whether this many wheels would fit with any one gallery left empty, or any two dead ends, since
// those could be joined. The galleries that go by this turn don't count.
pub spec fn Tunnels.has_room_to_dig(self, wheels: Int, turn: Int) -> Bool {
  free = @places(turn) - wheels
  free >= 0 and every a, one in @lanes {
    cells_left(one, turn) <= free and every b, other in @lanes {
      if a != b and one.twin is none and other.twin is none {
        cells_left(one, turn) + cells_left(other, turn) <= free
      }
    }
  }
}

// The most wheels that leave room to dig, without the galleries that go by this turn. It leaves out
// the length of the longest gallery that there is, or that a join could make.
pub fn Tunnels.room_after(self, turn: Int) -> Int {
  claim every wheels: Int { @has_room_to_dig(wheels, turn) == (wheels <= result) }

  var longest = 0, deepest = 0
  for done, lane in @lanes {
    invariant 0 <= deepest <= longest
    invariant deepest == 0 or any a in 0..done {
      @lanes[a].twin is none and cells_left(@lanes[a], turn) == deepest
    }

    invariant every wheels: Int {
      if @has_room_to_dig(wheels, turn) { longest <= @places(turn) - wheels }
    }

    invariant every a in 0..done {
      cells_left(@lanes[a], turn) <= (if @lanes[a].twin is none { deepest } else { longest })
    }

    invariant every a in 0..done {
      every b in 0..done {
        if a != b and @lanes[a].twin is none and @lanes[b].twin is none {
          cells_left(@lanes[a], turn) + cells_left(@lanes[b], turn) <= longest
        }
      }
    }

    length = lane.length_after(turn)
    if lane.is_through() {
      longest = max(longest, length)
    } else {
      longest = max(longest, deepest + length)
      deepest = max(deepest, length)
    }
  }

  @capacity_after(turn) - longest
}

// The most wheels that leave room to dig, without the marked galleries.
pub fn Tunnels.unmarked_room(self) -> Int { @room_after(@last_turn) }

// If there's room without some galleries, there's room with them.
pub proof fn room_lasts(galleries: Tunnels, wheels: Int, earlier: Int, later: Int) {
  require earlier <= later and galleries.has_room_to_dig(wheels, later)
  claim galleries.has_room_to_dig(wheels, earlier)

  only_gains(galleries, galleries, wheels, later, earlier)
}

// Cuts the wall between two cells, starting from the track or a dead end. That opens a new gallery,
// lengthens one, joins two, or gives one a second door. Returns false if it can do none of those.
pub fn Tunnels.cut(edit self, from: Cell, to: Cell) -> Bool {
  claim if not result { identical(self, old self) }
  claim @grew_from(old self)
  claim @places(0) == old @places(0) + (if result and old @is_uncut(to) { 1 } else { 0 })
  claim @last_turn == old @last_turn and @closed_turn == old @closed_turn
  claim every wheels: Int {
    if (old self).has_room_to_dig(wheels, @closed_turn) { @has_room_to_dig(wheels, @closed_turn) }
  }

  if not to.is_beside(from) { return false }
  if layout.is_on_track(from) { return @open(from, to) }
  lane = @dead_end_at(from) else return false
  if layout.is_on_track(to) { return @break_out(lane, to) }
  if @dead_end_at(to) is some(other) { return @join(lane, other) }
  @lengthen(lane, to)
}

// Whether each lane has kept its number, its door, its cells and any second door. A marked one is
// just as it was.
pub spec fn Tunnels.grew_from(self, earlier: Tunnels) -> Bool {
  earlier.lanes.size <= @lanes.size and every number, lane in earlier.lanes {
    @lanes[number].door == lane.door
      and (lane.twin is none or @lanes[number].twin == lane.twin)
      and (lane.turn is none or @lanes[number] == lane)
      and lane.cells.size <= @lanes[number].cells.size
      and every depth, cell in lane.cells { @lanes[number].cells[depth] == cell }
  }
}

// Cuts from each cell to the next for as long as it can, and returns how many cells it reached.
pub fn Tunnels.cut_along(edit self, route: [Cell]) -> Int {
  for step in 1..route.size {
    if not @cut(route[step - 1], route[step]) { return step }
  }

  route.size
}

spec fn Tunnels.ends_beside(self, lane: Int, cell: Cell) -> Bool {
  @lanes.get(lane)?.cells.last() is some(end)
    and end.is_beside(cell)
    and @lanes[lane].twin is none
    and @lanes[lane].turn is none
}

fn Tunnels.open(edit self, door: Cell, mouth: Cell) -> Bool {
  proved require layout.is_on_track(door) and mouth.is_beside(door)

  if not @is_uncut(mouth) { return false }
  @lanes.push(Lane { door, cells: [mouth] })
  true
}

fn Tunnels.lengthen(edit self, lane: Int, to: Cell) -> Bool {
  proved require @ends_beside(lane, to)

  if not @is_uncut(to) or @lanes[lane].cells.size >= longest_dead_end { return false }
  @lanes[lane].cells.push(to)
  true
}

// A gallery of one cell has no second end to open.
fn Tunnels.break_out(edit self, lane: Int, door: Cell) -> Bool {
  proved require layout.is_on_track(door) and @ends_beside(lane, door)

  if @lanes[lane].cells.size < 2 { return false }
  @lanes[lane].twin = @lanes.size
  @lanes.push(Lane { door, cells: @lanes[lane].cells.reversed(), twin: lane })
  true
}

// Both lanes keep their numbers and their first cells, so a shuttle in either stays where it is.
fn Tunnels.join(edit self, one: Int, other: Int) -> Bool {
  proved require @lanes.get(other)?.cells.last() is some(end) and @ends_beside(one, end)
  proved require @lanes[other].twin is none and @lanes[other].turn is none

  cells = @lanes[one].cells + @lanes[other].cells.reversed()
  prove one != other and are_apart(@lanes[one].cells, @lanes[other].cells)
  prove has_no_repeats(cells)
  prove has_no_repeats(cells.reversed())
  @lanes[other] = Lane { door: @lanes[other].door, cells: cells.reversed(), twin: one }
  @lanes[one] = Lane { door: @lanes[one].door, cells, twin: other }
  true
}

// ## Filling in

// Marks a lane's gallery to be filled in, after all that are marked already. If it's one of those,
// it's kept after all.
pub fn Tunnels.mark_or_keep(edit self, lane: Int) {
  require 0 <= lane < @lanes.size
  claim @has_switched(old self, lane)
  claim @unmarked_capacity()
    >= old @unmarked_capacity()
      - (if old @lanes[lane].turn is none { @lanes[lane].cells.size } else { 0 })
  claim every wheels: Int {
    if (old self).has_room_to_dig(wheels, @closed_turn) { @has_room_to_dig(wheels, @closed_turn) }
  }

  is_kept = @lanes[lane].is_marked()
  if not is_kept { @last_turn += 1 }
  turn = if is_kept { none } else { some(@last_turn) }
  @lanes[lane].turn = turn
  if @lanes[lane].twin is some(twin) { @lanes[twin].turn = turn }
}

// Whether this lane's gallery has been given the last turn, or has lost the one it had, and all
// else is as it was.
pub spec fn Tunnels.has_switched(self, earlier: Tunnels, lane: Int) -> Bool {
  turn = if earlier.lanes[lane].turn is none { some(@last_turn) } else { none }
  @last_turn == earlier.last_turn + (if turn is none { 0 } else { 1 })
    and @closed_turn == earlier.closed_turn
    and @lanes.size == earlier.lanes.size
    and every number, was in earlier.lanes {
      @lanes[number]
        == (if earlier.is_same_gallery(lane, number) { Lane { ..was, turn } } else { was })
    }
}

pub fn Tunnels.is_closed(self, lane: Lane) -> Bool {
  lane.turn is some(turn) and turn <= @closed_turn
}

// Whether the next turn has come: the other galleries could hold these wheels, with room to dig.
pub fn Tunnels.can_close(self, wheels: Int) -> Bool {
  @closed_turn < @last_turn and wheels <= @room_after(@closed_turn + 1)
}

// Closes each waiting gallery that these wheels can do without.
pub fn Tunnels.close(edit self, wheels: Int) {
  claim @has_closed(old self, wheels)

  while @can_close(wheels) { @closed_turn += 1 }

  // If the next turn has to wait, so have all that come after it.
  prove every turn in @closed_turn + 1..=@last_turn { not @has_room_to_dig(wheels, turn) } by {
    if @has_room_to_dig(wheels, turn) { room_lasts(self, wheels, @closed_turn + 1, turn) }
  }
}

// Whether just those galleries are closed that were before, or that these wheels could do without
// along with all that were marked earlier.
pub spec fn Tunnels.has_closed(self, earlier: Tunnels, wheels: Int) -> Bool {
  identical(@lanes, earlier.lanes)
    and @last_turn == earlier.last_turn
    and every turn in 1..=@last_turn {
      (turn <= @closed_turn) == (turn <= earlier.closed_turn or @has_room_to_dig(wheels, turn))
    }
}

// The numbers of a gallery's lanes. For a dead end, they're the same.
pub data Gallery { first: Int, last: Int }

pub fn Tunnels.gallery(self, lane: Int) -> Gallery {
  twin = @lanes[lane].twin else lane
  Gallery { first: min(lane, twin), last: max(lane, twin) }
}

// Each gallery has just one such lane, so a loop over the lanes can use this to take it once.
pub fn Tunnels.is_first_lane(self, lane: Int) -> Bool { @gallery(lane).first == lane }

pub fn Gallery.has(self, lane: Int) -> Bool { lane == @first or lane == @last }

// The number that another lane has once this gallery is gone.
pub fn Gallery.renumber(self, lane: Int) -> Int {
  if lane < @first { return lane }
  if lane < @last or @first == @last { lane - 1 } else { lane - 2 }
}

// A lane's door and its cells, and then its gallery's other door if there is one.
pub fn Tunnels.with_doors(self, lane: Int) -> List<Cell> {
  way = [@lanes[lane].door] + @lanes[lane].cells
  if @lanes[lane].twin is some(twin) { way + [@lanes[twin].door] } else { way }
}

// Turns a closed gallery to rock. The other lanes keep their order, and are renumbered.
pub fn Tunnels.fill(edit self, lane: Int) {
  proved require 0 <= lane < @lanes.size and @is_closed(@lanes[lane])
  claim @is_without(old self, lane)
  spec cells = old @lanes[lane].cells
  claim every from: Cell {
    every to: Cell {
      if (old self).is_open(from, to) and not cells.has(from) and not cells.has(to) {
        @is_open(from, to)
      }
    }
  }

  claim every wheels: Int {
    if (old self).has_room_to_dig(wheels, @closed_turn) { @has_room_to_dig(wheels, @closed_turn) }
  }

  gone = @gallery(lane)
  for edit other in @lanes { other.twin = other.twin.map(twin => gone.renumber(twin)) }
  _ = @lanes.remove(gone.last)
  if gone.first != gone.last { _ = @lanes.remove(gone.first) }
  prove every was in old @lanes {
    was.cells.all(cell => cells.has(cell))
      or any now in @lanes { now.door == was.door and identical(now.cells, was.cells) }
  }
}

// Whether all of this lane's gallery has gone, and each other lane has kept its door, its cells and
// its turn.
pub spec fn Tunnels.is_without(self, earlier: Tunnels, lane: Int) -> Bool {
  gone = earlier.gallery(lane)
  @lanes.size == earlier.lanes.size - (if earlier.lanes[lane].twin is none { 1 } else { 2 })
    and @closed_turn == earlier.closed_turn
    and @last_turn == earlier.last_turn
    and every number, was in earlier.lanes {
      earlier.is_same_gallery(lane, number)
        or @lanes.get(gone.renumber(number))
          == Lane { ..was, twin: was.twin.map(twin => gone.renumber(twin)) }
    }
}
