// What it means to bury a wheel, and where a wheel may be put.

// A lane as a shuttle sees it from the door: when the wheel in each cell is due, if there is one.
// One that's closed is being emptied, to be filled in.
pub data Shelf { dues: List<Int?>, is_through: Bool = false, is_closed: Bool = false }

// Whether a wheel could be set down at the door now.
pub fn Shelf.is_door_clear(self) -> Bool { not @is_closed and @dues.size > 0 and @dues[0] is none }

pub fn Shelf.has_free_place(self) -> Bool { not @is_closed and @dues.has(none) }

// Whether the wheel at this depth could leave in its turn by the gallery's other door.
fn Shelf.has_back_way(self, depth: Int, due: Int) -> Bool {
  @is_through and @dues[depth..].all(other => (other else due) <= due)
}

// Whether a wheel that's brought in at this door would stand in the way of one that's due sooner.
pub fn Shelf.would_bury(self, due: Int) -> Bool {
  claim result == @is_in_front_of_sooner(due)

  for depth, held in @dues {
    if held is some(sooner) and sooner < due and not @has_back_way(depth, sooner) { return true }
  }

  false
}

// The same question, as the claims ask it. A wheel's front is its way out, so in a through gallery
// this door only counts if a later wheel blocks the other.
pub spec fn Shelf.is_in_front_of_sooner(self, due: Int) -> Bool {
  any i in 0..@dues.size {
    @dues[i] is some(sooner)
      and sooner < due
      and (not @is_through or any j in i..@dues.size { @dues[j] is some(later) and later > sooner })
  }
}

// The latest that a wheel can be due, and come in at this door without burying another.
pub fn Shelf.latest_harmless(self) -> Int {
  claim every due: Int { @is_in_front_of_sooner(due) == (due > result) }

  var latest = Int.max_value()
  for depth, held in @dues {
    if held is some(due) and not @has_back_way(depth, due) { latest = min(latest, due) }
  }

  latest
}

// Whether each way out for the wheel at this depth is blocked by one that's due later.
pub fn Shelf.is_buried(self, depth: Int) -> Bool {
  claim result == @is_shut_in(depth)

  due = @dues[depth] else return false
  @dues[..depth].any(other => (other else due) > due) and not @has_back_way(depth, due)
}

// The same question, as the claims ask it.
pub spec fn Shelf.is_shut_in(self, depth: Int) -> Bool {
  @dues[depth] is some(due)
    and (any i in 0..depth { @dues[i] is some(later) and later > due })
    and (not @is_through or any j in depth..@dues.size { @dues[j] is some(later) and later > due })
}

// The lanes that may take a wheel now: those where it buries nothing or, if they're all full, any
// other. While the wheels in a harmless one are rolling away from its door, there may be none.
pub fn allowed_lanes(shelves: [Shelf], due: Int) -> List<Int> {
  claim every lane in 0..shelves.size { result.has(lane) == is_fair(shelves, lane, due) }
  claim every lane in result { 0 <= lane < shelves.size }

  must_bury = not shelves.any(other => other.has_free_place() and not other.would_bury(due))
  List
    .filled_by(shelves.size, lane => Int(lane))
    .filter(
      lane => shelves[lane].is_door_clear() and (must_bury or not shelves[lane].would_bury(due))
    )
}

// A wheel is never put in front of one due sooner while any gallery would avoid that. Any free
// place counts, even if wheels have to roll aside before it's at the door, but a closed gallery is
// out of reach.
pub spec fn is_fair(shelves: [Shelf], lane: Int, due: Int) -> Bool {
  can_avoid = any other in shelves {
    not other.is_closed and other.dues.has(none) and not other.is_in_front_of_sooner(due)
  }

  shelves[lane].is_door_clear() and not (shelves[lane].is_in_front_of_sooner(due) and can_avoid)
}

pub fn Shelf.buried_count(self) -> Int {
  claim result >= 0
  claim (result == 0) == every depth in 0..@dues.size { not @is_shut_in(depth) }

  var count = 0
  for depth in 0..@dues.size {
    if @is_buried(depth) { count += 1 }
  }

  count
}

// Whether it's tidy, and would still be with this wheel.
pub fn Shelf.welcomes(self, due: Int) -> Bool {
  @is_door_clear() and not @would_bury(due) and @buried_count() == 0
}

// The dues of the wheels that it holds, from the door inward.
pub fn Shelf.held(self) -> List<Int> {
  claim result.size == @dues.count(due => due is not none)

  @dues.filter_map(due => due)
}
