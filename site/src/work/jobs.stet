// What there is to do in each gallery. It's worked out afresh at each tick, so no plan goes stale
// when the cave is carved or an order comes in.
import ../rules/calendar
import ../rules/cheese { Cheese }
import ../rules/shelf { Shelf }
import ../rules/stock { Stock }
import ../rules/tunnels { Lane, Tunnels }

// A gallery with no more wheels than this is worth emptying for tomorrow's batches.
const few_wheels = 4

// The other galleries wait their turn, and take the wheels that are dug out of these.
const most_digs = 3

// `keep_out` counts against the gallery as a place for other wheels. One dig always outranks the
// rest, or two galleries could pass the same wheels back and forth for ever.
pub table Reason | keep_out: Int {
  first_dig      | 200 * calendar.day
  dig            | 100 * calendar.day
  fetch          | 100 * calendar.day
  tidy           | 0
}

// `wheels` is how many have to come out through this door, and `since` is when the work fell due.
pub data Job { reason: Reason, wheels: Int, since: Int }

// Both lists have an item for each lane.
pub data Board { shelves: List<Shelf>, jobs: List<Job?> }

pub fn Board.new(stored: Stock, galleries: Tunnels) -> Board {
  shelves = stored.shelves(galleries)
  var jobs = galleries.lanes.map(lane => fetching(stored, lane))
  ration_digs(edit jobs)
  if calendar.is_quiet(stored.now) {
    for lane, edit job in jobs {
      if job is none and is_worth_tidying(shelves, lane) {
        job = Job { reason: :tidy, wheels: 1, since: stored.now }
      }
    }
  }

  Board { shelves, jobs }
}

// A gallery takes one shuttle at a time, so it can't keep many busy.
pub fn Board.shuttles_wanted(self) -> Int { @jobs.sum(job => min(job?.wheels else 0, 3)) }

fn fetching(stored: Stock, lane: Lane) -> Job? {
  held = lane.cells.filter_map(at => stored.shelved_at(at))
  nearest = try held.find_where(one => one.is_wanted(stored.now))
  farthest = try held.find_last_where(one => one.is_wanted(stored.now))

  // A through gallery is emptied from whichever door has fewer wheels in the way.
  if lane.is_through() and held.size - 1 - farthest < nearest { return none }
  since = try held.filter(one => one.is_wanted(stored.now)).map(place_in_line).min()
  if nearest == 0 {
    Job { reason: :fetch, wheels: farthest + 1, since }
  } else {
    Job { reason: :dig, wheels: nearest + 1, since }
  }
}

// An order jumps the line, as though it had been waiting for days.
fn place_in_line(one: Cheese) -> Int {
  if one.is_ordered { one.due - 3 * calendar.day } else { one.due }
}

// The longest overdue are dug first, and of those, the shallowest.
fn ration_digs(edit jobs: List<Job?>) {
  var digs = List<(Int, Job)>()
  for lane, job in jobs {
    if job is some(dig) and dig.reason == :dig { digs.push((lane, dig)) }
  }

  for rank, (lane, dig) in digs.sorted_by(((_, job)) => (job.since, job.wheels)) {
    if rank == 0 { jobs[lane] = Job { ..dig, reason: :first_dig } }
    if rank >= most_digs { jobs[lane] = none }
  }
}

// A front wheel is moved if its gallery is out of order, or could be emptied into fuller ones.
// Either way, it needs a tidy gallery to go to, so reshuffling comes to an end.
fn is_worth_tidying(shelves: [Shelf], lane: Int) -> Bool {
  held = shelves[lane].held()
  front = held.first() else return false
  if shelves[lane].buried_count() > 0 { return shelves.any(other => welcomes(other, front)) }
  held.size <= few_wheels
    and shelves.any(other => other.held().size > held.size and welcomes(other, front))
}

fn welcomes(other: Shelf, due: Int) -> Bool {
  other.has_room() and not other.would_bury(due) and other.buried_count() == 0
}
