// Lemmas for the claims in ../rollers.stet.
part of rollers

// Where a row lies makes no difference to what a new wheel would bury.
proof fn row_buries_alike(seen: Shelf, held: [Int], gap: Int, new: Cheese) {
  require seen.is_through
    and 0 <= gap <= seen.dues.size - held.size
    and lies_in_row(seen, held, gap)
  claim seen.is_in_front_of_sooner(new.due) == (new.due > latest_harmless(held))
}

// Whether `door` is clear, and is harmless if `other` is.
spec fn stands_in_for(door: Shelf, other: Shelf, due: Int) -> Bool {
  door.is_door_clear() and (other.is_in_front_of_sooner(due) or not door.is_in_front_of_sooner(due))
}

// If one door of a joined gallery is blocked, the other has the last place, and does as well.
proof fn last_place_serves_both(stored: Stock, number: Int, twin: Int, new: Cheese) {
  require 0 <= number < twin and stored.tunnels.lanes.get(number)?.twin == twin
  require is_at_rest(stored)

  spec near = stored.shelves()[number]
  spec far = stored.shelves()[twin]
  claim if near.has_free_place() { near.is_door_clear() or stands_in_for(far, near, new.due) }
  claim if far.has_free_place() { far.is_door_clear() or stands_in_for(near, far, new.due) }

  held = near.held()
  gap = gap_at_door(stored.tunnels, number, held)
  size = near.dues.size

  // From the far door it's the same row, the other way round.
  prove far.dues.size == size
    and every depth, one in far.dues { one == near.dues[size - 1 - depth] }
  row_buries_alike(near, held, gap, new)
  row_buries_alike(far, held.reversed(), size - held.size - gap, new)
}

// A dead end's free places begin at its door, so only a joined gallery needs a step.
proof fn free_place_has_door(stored: Stock, number: Int, new: Cheese) {
  require 0 <= number < stored.tunnels.lanes.size and is_at_rest(stored)

  spec seen = stored.shelves()[number]
  claim if seen.has_free_place() {
    any door in stored.shelves() { stands_in_for(door, seen, new.due) }
  }

  if stored.tunnels.lanes[number].twin is some(twin) {
    last_place_serves_both(stored, min(number, twin), max(number, twin), new)
  }
}
