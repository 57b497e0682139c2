// What it means to bury a wheel, and where a wheel may be put.

// A lane as a shuttle sees it from the door: when the wheel in each cell is due, if there is one.
pub data Shelf { dues: List<Int?>, is_through: Bool = false }

pub fn Shelf.has_room(self) -> Bool { @dues.size > 0 and @dues[0] is none }

// Whether the wheel at this depth could leave in its turn by the gallery's other door.
fn Shelf.has_back_way(self, depth: Int, due: Int) -> Bool {
  @is_through and @dues[depth..].all(other => (other else due) <= due)
}

// Whether a wheel that's brought in at this door would stand in the way of one that's due sooner.
pub fn Shelf.would_bury(self, due: Int) -> Bool {
  claim result == @is_in_front_of_sooner(due)

  for depth, held in @dues {
    if held is some(sooner) and sooner < due and not @has_back_way(depth, sooner) { return true }
  }

  false
}

// The same question, as the claims ask it. A wheel's front is its way out, so in a through gallery
// this door only counts if a later wheel blocks the other.
pub spec fn Shelf.is_in_front_of_sooner(self, due: Int) -> Bool {
  any i in 0..@dues.size {
    @dues[i] is some(sooner)
      and sooner < due
      and (not @is_through or any j in i..@dues.size { @dues[j] is some(later) and later > sooner })
  }
}

// Whether each way out for the wheel at this depth is blocked by one that's due later.
pub fn Shelf.is_buried(self, depth: Int) -> Bool {
  claim result == @is_shut_in(depth)

  due = @dues[depth] else return false
  @dues[..depth].any(other => (other else due) > due) and not @has_back_way(depth, due)
}

// The same question, as the claims ask it.
pub spec fn Shelf.is_shut_in(self, depth: Int) -> Bool {
  @dues[depth] is some(due)
    and (any i in 0..depth { @dues[i] is some(later) and later > due })
    and (not @is_through or any j in depth..@dues.size { @dues[j] is some(later) and later > due })
}

// The lanes that may take a wheel: those where it buries nothing or, failing that, any with room.
pub fn allowed_lanes(shelves: [Shelf], due: Int) -> List<Int> {
  claim every lane in 0..shelves.size { result.has(lane) == is_fair(shelves, lane, due) }

  // However crowded the cave is, a wheel isn't left with nowhere to go while there's room.
  claim result.is_empty() == not shelves.any(shelf => shelf.has_room())

  roomy = List.filled_by(shelves.size, lane => Int(lane)).filter(lane => shelves[lane].has_room())
  harmless = roomy.filter(lane => not shelves[lane].would_bury(due))
  if harmless.is_empty() { roomy } else { harmless }
}

// A wheel is never put in front of one due sooner while any gallery would avoid that. Any free
// place counts, even if wheels have to roll aside before it's at the door.
pub spec fn is_fair(shelves: [Shelf], lane: Int, due: Int) -> Bool {
  can_avoid = any other in shelves { other.dues.has(none) and not other.is_in_front_of_sooner(due) }
  shelves[lane].has_room() and not (shelves[lane].is_in_front_of_sooner(due) and can_avoid)
}

pub fn Shelf.buried_count(self) -> Int {
  claim result >= 0
  claim (result == 0) == every depth in 0..@dues.size { not @is_shut_in(depth) }

  var count = 0
  for depth in 0..@dues.size {
    if @is_buried(depth) { count += 1 }
  }

  count
}

// Whether it's tidy, and would still be with this wheel.
pub fn Shelf.welcomes(self, due: Int) -> Bool {
  @has_room() and not @would_bury(due) and @buried_count() == 0
}

// The dues of the wheels that it holds, from the door inward.
pub fn Shelf.held(self) -> List<Int> {
  claim result.size == @dues.count(due => due is not none)

  @dues.filter_map(due => due)
}
