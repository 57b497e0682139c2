// Which of the lanes that the rule allows is the best one for a wheel.
import ../rules/calendar { day }
import ../rules/shelf { Shelf }

// `delays` says how much it counts against each lane that it's far away or busy, in ticks.
pub fn best_lane(shelves: [Shelf], due: Int, delays: [Int]) -> Int? {
  claim if result is some(lane) { shelf.is_fair(shelves, lane, due) }
  claim (result is none) == every lane in 0..shelves.size { not shelf.is_fair(shelves, lane, due) }

  shelf.allowed_lanes(shelves, due).min_by(lane => misfit(shelves[lane], due) + delays[lane])
}

// A wheel fits best with those that are due about when it is. That saves the empty galleries, and
// those that aren't due for a long time, for the wheels that can go nowhere else.
pub fn misfit(candidate: Shelf, due: Int) -> Int {
  held = candidate.held()
  neighbor = (if candidate.is_through { held.first() } else { held.min() }) else return 12 * day
  (neighbor - due).abs() + extra_digging(candidate, due)
}

// A wheel that has to bury others should add few to those that are buried already. One that needn't
// should keep out of an untidy gallery, where it would be dug out with the rest.
fn extra_digging(candidate: Shelf, due: Int) -> Int {
  if candidate.would_bury(due) {
    return (candidate.held().count(other => other < due) - candidate.buried_count()) * day
  }

  if candidate.buried_count() > 0 { 14 * day } else { 0 }
}

test "a wheel goes to the closest fit, and spares empty and untidy galleries" {
  (empty, loose) = (Shelf { dues: [none] }, Shelf { dues: [none, 7 * day] })
  (snug, untidy) = (Shelf { dues: [none, 3 * day] }, Shelf { dues: [none, 4 * day, 2 * day] })
  expect best_lane([untidy, empty, loose, snug], 2 * day, [0; 4]) == 3
  expect best_lane([untidy, empty, loose], 2 * day, [0; 3]) == 2
  expect best_lane([untidy, empty], 2 * day, [0; 2]) == 1
  expect best_lane([snug, snug], 2 * day, [9, 0]) == 1
}

test "a wheel that has to bury another picks the one that's needed last" {
  expect best_lane([Shelf { dues: [none, day] }, Shelf { dues: [none, 3 * day] }], 5 * day, [0; 2])
    == 1
}
