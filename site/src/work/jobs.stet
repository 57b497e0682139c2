// What there is to do in each gallery. It's worked out afresh at each tick, so no plan goes stale
// when the cave is carved or an order comes in.
import ../rules/calendar
import ../rules/cheese { Cheese }
import ../rules/shelf { Shelf }
import ../rules/stock { Stock }
import ../rules/tunnels { Lane }
import ./reshuffle { Logbook, Move, Outlook }

// The other galleries wait their turn, and take the wheels that are dug out of these.
const most_digs = 3

// `keep_out` counts against the gallery as a place for other wheels. One dig always outranks the
// rest, or two galleries could pass the same wheels back and forth for ever. So does one fetch, or
// each wheel that had just been uncovered could be buried again before a shuttle came for it.
pub table Reason | keep_out: Int {
  first_fetch    | 300 * calendar.day
  first_dig      | 200 * calendar.day
  dig            | 100 * calendar.day
  fetch          | 100 * calendar.day
  empty          | 0
  tidy           | 0
}

// `wheels` is how many have to come out through this door, and `since` is when the work fell due.
// Only tidying has a `move`.
pub data Job { reason: Reason, wheels: Int, since: Int, move: Move? = none }

// `shelves` and `jobs` have an item for each lane. `booked` has the moves that are under way and
// still have their places.
pub data Board { shelves: List<Shelf>, jobs: List<Job?>, booked: List<Move> }

pub fn Board.new(stored: Stock, log: Logbook) -> Board {
  shelves = stored.shelves()
  var jobs = stored.tunnels.lanes.map(lane => fetching(stored, lane))
  ration_digs(edit jobs)
  rank_fetches(edit jobs)
  for lane, edit job in jobs {
    if job is none { job = emptying(shelves[lane], stored.now) }
  }

  outlook = Outlook(stored.tunnels, shelves, log)
  if calendar.is_quiet(stored.now) {
    for lane, edit job in jobs {
      if job is none and outlook.next_move(stored, lane) is some(move) {
        job = Job { reason: :tidy, wheels: 1, since: stored.now, move }
      }
    }
  }

  Board { shelves, jobs, booked: outlook.booked }
}

// A gallery takes one shuttle at a time, so it can't keep many busy.
pub fn Board.shuttles_wanted(self) -> Int { @jobs.sum(job => min(job?.wheels else 0, 3)) }

fn fetching(stored: Stock, lane: Lane) -> Job? {
  held = lane.cells.filter_map(at => stored.shelved_at(at))
  nearest = try held.find_where(one => one.is_wanted(stored.now))
  farthest = try held.find_last_where(one => one.is_wanted(stored.now))

  // A through gallery is emptied from whichever door has fewer wheels in the way.
  if lane.is_through() and held.size - 1 - farthest < nearest { return none }
  since = try held.filter(one => one.is_wanted(stored.now)).map(place_in_line).min()
  if nearest == 0 {
    Job { reason: :fetch, wheels: farthest + 1, since }
  } else {
    Job { reason: :dig, wheels: nearest + 1, since }
  }
}

// A closed gallery is emptied at any hour. The job is always new, so any wheel that's due or
// ordered has waited longer, and comes first.
fn emptying(seen: Shelf, now: Int) -> Job? {
  if not seen.is_closed or seen.held().is_empty() { return none }
  Job { reason: :empty, wheels: seen.held().size, since: now }
}

// An order jumps the line, as though it had been waiting for days.
fn place_in_line(one: Cheese) -> Int {
  if one.is_ordered { one.due - 3 * calendar.day } else { one.due }
}

// The longest overdue are dug first, and of those, the shallowest.
fn ration_digs(edit jobs: List<Job?>) {
  digs = jobs_for(jobs, :dig)
  for rank, (lane, dig) in digs.sorted_by(((_, job)) => (job.since, job.wheels)) {
    if rank == 0 { jobs[lane] = Job { ..dig, reason: :first_dig } }
    if rank >= most_digs { jobs[lane] = none }
  }
}

fn rank_fetches(edit jobs: List<Job?>) {
  (lane, fetch) = jobs_for(jobs, :fetch).min_by(((_, job)) => job.since) else return
  jobs[lane] = Job { ..fetch, reason: :first_fetch }
}

// The jobs that have this reason, with their lanes.
fn jobs_for(jobs: [Job?], reason: Reason) -> List<(Int, Job)> {
  var found = List<(Int, Job)>()
  for lane, posted in jobs {
    if posted is some(job) and job.reason == reason { found.push((lane, job)) }
  }

  found
}
