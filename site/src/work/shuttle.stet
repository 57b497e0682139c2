// A shuttle keeps no plan. At each tick it looks at what it's carrying and at the board, and takes
// one step.
import ../rules/calendar { day, hour }
import ../rules/cell { Cell }
import ../rules/cheese { Cheese }
import ../rules/layout
import ../rules/stock { Stock }
import ../rules/tunnels { Gallery, Lane, Tunnels }
import ./choice
import ./jobs { Board, Job }
import ./reshuffle { Logbook, Move }

// A shuttle stands still for this long when it takes a wheel or lets go of one.
const handling_ticks = 2

pub type State =
  | parked
  | circling
  | entering(lane: Int, depth: Int)
  | leaving(lane: Int, depth: Int)

// `from` and `before` are where it was one and two ticks ago.
pub data Shuttle {
  bay: Cell,
  at: Cell,
  from: Cell,
  before: Cell,
  state: State = :parked,
  pause: Int = 0,
}

pub data Surroundings { galleries: read Tunnels, board: read Board, crew: [Shuttle] }

pub fn Shuttle.new(bay: Cell) -> Shuttle { Shuttle { bay, at: bay, from: bay, before: bay } }

// The stock alone says where wheels are, so a shuttle's load is the loose wheel in its cell.
pub fn Shuttle.load(self, stored: Stock) -> Cheese? {
  wheel = try stored.wheels.get(@at)
  if wheel.is_shelved { none } else { wheel.cheese }
}

fn Shuttle.lane(self) -> Int? {
  match @state {
    :entering(lane, _) | :leaving(lane, _) => lane
    :parked | :circling => none
  }
}

// The cells between it and the door that it came in at.
pub fn Shuttle.way_out(self, galleries: Tunnels) -> List<Cell> {
  match @state {
    :entering(lane, depth) | :leaving(lane, depth) => galleries.lanes[lane].cells[..depth]
    :parked | :circling => []
  }
}

// Keeps track of its lane when another gallery turns to rock.
pub fn Shuttle.renumber(edit self, gone: Gallery) {
  @state = match @state {
    :entering(lane, depth) => :entering(gone.renumber(lane), depth)
    :leaving(lane, depth) => :leaving(gone.renumber(lane), depth)
    :parked | :circling => @state
  }
}

// `is_needed` says whether there's enough work to keep it out of its bay.
pub fn Shuttle.act(
  edit self,
  edit stored: Stock,
  edit log: Logbook,
  around: Surroundings,
  is_needed: Bool,
) {
  if @pause > 0 {
    @pause -= 1
    return
  }

  match @state {
    :parked => if is_needed { @go(edit stored, around, @bay.shifted(0, 1), :circling) }
    :circling => @circle(edit stored, around, is_needed)
    :entering(lane, depth) => match @load(stored) {
      some(_) => @set_down(edit stored, lane, depth)
      none => @reach_in(edit stored, edit log, around, lane, depth)
    }
    :leaving(lane, 0) => @go(edit stored, around, around.lane(lane).door, :circling)
    :leaving(lane, depth) =>
      @go(edit stored, around, around.lane(lane).cells[depth - 1], :leaving(lane, depth - 1))
  }
}

// Moves to the next cell with its load. If that's blocked, nothing changes and it tries again
// later.
fn Shuttle.go(edit self, edit stored: Stock, around: Surroundings, to: Cell, then: State) {
  if around.crew.any(other => other.at == to or other.from == to) { return }
  if @load(stored) is not none and not stored.move(@at, to) { return }
  (@at, @state) = (to, then)
}

// ## On the track

fn Shuttle.circle(edit self, edit stored: Stock, around: Surroundings, is_needed: Bool) {
  match @load(stored) {
    some(load) if load.is_wanted(stored.now) => @deliver(edit stored, around)
    some(load) => @find_place(edit stored, around, load)
    none if not is_needed and @at.is_beside(@bay) => @go(edit stored, around, @bay, :parked)
    none => @find_work(edit stored, around)
  }
}

fn Shuttle.drive_on(edit self, edit stored: Stock, around: Surroundings) {
  @go(edit stored, around, layout.next_on_track(@at), :circling)
}

fn Shuttle.go_in(edit self, edit stored: Stock, around: Surroundings, lane: Int, depth: Int) {
  @go(edit stored, around, around.lane(lane).cells[depth], :entering(lane, depth))
}

fn Shuttle.deliver(edit self, edit stored: Stock, around: Surroundings) {
  if @at != layout.outlet {
    @drive_on(edit stored, around)
  } else if stored.move(@at, layout.hoist[0]) {
    @pause = handling_ticks
  }
}

// A wheel that was lifted for a better place goes there, unless that place has been lost. If no
// door that it may use is clear yet, it's driven on round the track.
fn Shuttle.find_place(edit self, edit stored: Stock, around: Surroundings, load: Cheese) {
  booked = around.board.booked.first_where(move => stored.wheels.get(@at)?.id == move.wheel)
  place = if booked is some(move) { some(move.to) } else { around.best_lane(@at, load.due) }
  if place is some(lane) {
    door = around.lane(lane).door
    is_early = booked is some(move) and not around.is_ready_for(move)
    if door == @at and not around.is_busy(lane) and not is_early {
      return @go_in(edit stored, around, lane, 0)
    }

    // It waits short of the door, so that the shuttle that's inside can get out.
    if door == layout.next_on_track(@at) and around.is_busy(lane) { return }
  }

  @drive_on(edit stored, around)
}

fn Shuttle.find_work(edit self, edit stored: Stock, around: Surroundings) {
  if around.job_at(@at, stored) is some(lane) and not @has_had_turn(around, lane) {
    @go_in(edit stored, around, lane, 0)
  } else if @at == layout.intake and stored.move(@at.shifted(0, -1), @at) {
    @pause = handling_ticks
  } else {
    @drive_on(edit stored, around)
  }
}

// A shuttle that has just come out makes way for one behind it. Otherwise it could go in and out
// for ever, while the other waited and held up the track.
fn Shuttle.has_had_turn(self, around: Surroundings, lane: Int) -> Bool {
  @before == around.lane(lane).cells[0]
    and around.crew.any(other => other.state == :circling and layout.next_on_track(other.at) == @at)
}

// ## In a gallery

// It lets go just inside the door, and the wheel rolls on by itself. The stock refuses if a
// harmless place has come free in the meantime, and then the wheel comes back out.
fn Shuttle.set_down(edit self, edit stored: Stock, lane: Int, depth: Int) {
  if stored.shelve(lane, depth) { @pause = handling_ticks }
  @state = :leaving(lane, depth)
}

fn Shuttle.reach_in(
  edit self,
  edit stored: Stock,
  edit log: Logbook,
  around: Surroundings,
  lane: Int,
  depth: Int,
) {
  is_bare = around.lane(lane).cells[depth..].all(at => stored.shelved_at(at) is none)
  if is_bare or around.board.jobs[lane] is none {
    @state = :leaving(lane, depth)
  } else if stored.shelved_at(@at) is not none {
    if around.board.jobs[lane]?.move is some(move) and not log.begin(move, stored.now) { return }
    stored.lift(@at)
    (@state, @pause) = (:leaving(lane, depth), handling_ticks)
  } else {
    @go_in(edit stored, around, lane, depth + 1)
  }
}

// ## What it can see

fn Surroundings.lane(self, number: Int) -> read Lane { @galleries.lanes[number] }

fn Surroundings.is_busy(self, lane: Int) -> Bool { @crew.any(other => other.lane() == lane) }

// A free shuttle passes a job by if it's needed for an older one. Otherwise the galleries at the
// far end of the track would wait for ever.
fn Surroundings.job_at(self, door: Cell, stored: Stock) -> Int? {
  open = @open_jobs()
  free = @crew.count(one => one.state == :circling and one.load(stored) is none)
  (lane, job) =
    try open.filter(((number, _)) => @lane(number).door == door).min_by(((_, one)) => one.since)
  if open.count(((_, other)) => other.since < job.since) < free { lane } else { none }
}

// The jobs that no shuttle is inside, with their lanes.
fn Surroundings.open_jobs(self) -> List<(Int, Job)> {
  var open = List<(Int, Job)>()
  for lane, posted in @board.jobs {
    if posted is some(job) and not @is_busy(lane) { open.push((lane, job)) }
  }

  open
}

// Wheels go into a gallery in the order they were lifted, unless they're alike, and each has to
// roll clear of the door before the next.
fn Surroundings.is_ready_for(self, move: Move) -> Bool {
  @board.shelves[move.to].is_door_clear()
    and @board.booked.first_where(
      other => other == move
        or (@galleries.is_same_gallery(other.to, move.to)
          and (other.to, other.due) != (move.to, move.due))
    ) == move
}

fn Surroundings.best_lane(self, from: Cell, due: Int) -> Int? {
  choice.best_lane(
    @board.shelves,
    due,
    List.filled_by(@board.jobs.size, lane => @delay(from, lane)),
  )
}

// A gallery that's being dug out is the last resort, or a wheel might go straight back in.
fn Surroundings.delay(self, from: Cell, lane: Int) -> Int {
  layout.track_distance(from, @lane(lane).door)
    + (if @is_busy(lane) { 12 * hour } else { 0 })
    + (@board.jobs[lane]?.reason.keep_out else 0)
}
