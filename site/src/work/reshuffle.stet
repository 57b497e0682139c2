// Which wheels have a better place to go to at night, and which are on their way to one.
//
// A move takes a wheel from an untidy gallery to a tidy one, or from a tidy one to a fuller one,
// and buries nothing. That can't go on for ever, so long as each wheel gets the place it was lifted
// for.
import ../rules/layout
import ../rules/shelf { Shelf }
import ../rules/stock { Stock, Wheel }
import ../rules/tunnels { Tunnels }
import ./choice
import ./rollers

// A gallery with no more wheels than this is worth emptying for tomorrow's batches.
const few_wheels = 4

// `wheel` is an id, and `from` and `to` are lanes.
pub data Move { wheel: Int, due: Int, from: Int, to: Int }

// `under_way` is in the order of lifting. `left` has the lanes that each wheel was moved out of.
pub type Logbook {
  under_way: List<Move> = [],
  left: Map<Int, List<Int>> = Map(),
  last_lift: Int? = none,
}

pub fn Logbook.new() -> Logbook { Logbook {} }

// Refuses a second move in one tick, since that was planned without knowing of the first.
pub fn Logbook.begin(edit self, move: Move, now: Int) -> Bool {
  if @last_lift == now { return false }
  @last_lift = now
  @under_way.push(move)
  @left.get_or_insert(move.wheel, []).push(move.from)
  true
}

// A move is over once its wheel is shelved, or is wanted in the shop.
pub fn Logbook.catch_up(edit self, stored: Stock) {
  if @under_way.is_empty() { return }
  by_id = Map.of(stored.wheels.values(), wheel => (wheel.id, wheel))
  @left.retain((id, _) => by_id.has(id))
  @under_way = @under_way.filter_map(move => {
    wheel = try by_id.get(move.wheel)
    if wheel.is_shelved or wheel.cheese.is_wanted(stored.now) { return none }

    // An order may have brought its date forward.
    Move { ..move, due: wheel.cheese.due }
  })
}

// The shelves as they'll be when the wheels that are being moved have arrived. `booked` leaves out
// the moves that have lost their places.
pub type Outlook {
  galleries: read Tunnels,
  log: read Logbook,
  shelves: List<Shelf>,
  pub readonly booked: List<Move> = [],
}

pub fn Outlook.new(galleries: Tunnels, shelves: [Shelf], log: Logbook) -> Outlook {
  var ahead =
    List.filled_by(shelves.size, lane => rollers.at_rest(galleries, lane, shelves[lane].held()))
  var booked = List<Move>()
  for move in log.under_way {
    if ahead[move.to].welcomes(move.due) {
      add_wheel(edit ahead, galleries, move)
      booked.push(move)
    }
  }

  Outlook { galleries, log, shelves: ahead, booked }
}

fn add_wheel(edit shelves: List<Shelf>, galleries: Tunnels, move: Move) {
  held = [move.due] + shelves[move.to].held()
  shelves[move.to] = rollers.at_rest(galleries, move.to, held)
  if galleries.lanes[move.to].twin is some(twin) {
    shelves[twin] = rollers.at_rest(galleries, twin, held.reversed())
  }
}

// Where a lane's front wheel should go, if anywhere. The wheels that would have to follow it for
// that to do any good need places too.
pub fn Outlook.next_move(self, stored: Stock, lane: Int) -> Move? {
  // A wheel that has lost its place may take any other, so nothing is promised until it's shelved.
  if @booked.size < @log.under_way.size { return none }
  if @booked.any(move => @galleries.is_same_gallery(move.to, lane)) { return none }

  count = try worth_moving(@shelves[lane])
  wheels = @galleries.lanes[lane].cells
    .filter_map(at => stored.wheels.get(at))
    .filter(wheel => wheel.is_shelved)
  first = try @best_move(@shelves, lane, wheels[0])
  if count == 1 or @can_follow(first, wheels[1..count]) { first } else { none }
}

fn Outlook.can_follow(self, first: Move, followers: [Wheel]) -> Bool {
  var trial = copy @shelves, move = first
  for wheel in followers {
    add_wheel(edit trial, @galleries, move)
    trial[move.from] = rollers.at_rest(@galleries, move.from, trial[move.from].held()[1..])
    move = @best_move(trial, move.from, wheel) else return false
  }

  true
}

// How many wheels have to come out to empty a gallery or, if it's untidy, to get at one that's
// burying another.
fn worth_moving(source: Shelf) -> Int? {
  held = source.held()
  if source.buried_count() == 0 {
    return if 1 <= held.size <= few_wheels { held.size } else { none }
  }

  for ahead, due in held {
    behind = Shelf { ..source, dues: held[ahead + 1..].map(other => some(other)) }
    if behind.would_bury(due) { return ahead + 1 }
  }

  none
}

// A wheel isn't taken back to a gallery that it was moved out of, however well it would fit by now.
fn Outlook.best_move(self, shelves: [Shelf], from: Int, wheel: Wheel) -> Move? {
  // The place is in another gallery, which has room, has nothing buried and gets nothing buried.
  claim if result is some(move) {
    move.to != from
      and @galleries.lanes[from].twin != move.to
      and shelves[move.to].has_room()
      and not shelves[move.to].is_in_front_of_sooner(wheel.cheese.due)
      and shelves[move.to].buried_count() == 0
  }

  (due, door) = (wheel.cheese.due, @galleries.lanes[from].door)
  left = [from] + (@log.left.get(wheel.id) else [])
  to = try better_lanes(shelves, from, due)
    .filter(lane => not left.any(former => @galleries.is_same_gallery(former, lane)))
    .min_by(
      lane => choice.misfit(shelves[lane], due)
        + layout.track_distance(door, @galleries.lanes[lane].door)
    )
  Move { wheel: wheel.id, due, from, to }
}

// Any tidy gallery is better than an untidy one, but a tidy one is only emptied into fuller ones.
fn better_lanes(shelves: [Shelf], from: Int, due: Int) -> List<Int> {
  fewest = if shelves[from].buried_count() > 0 { 0 } else { shelves[from].held().size + 1 }
  List
    .filled_by(shelves.size, lane => Int(lane))
    .filter(lane => shelves[lane].welcomes(due) and shelves[lane].held().size >= fewest)
}
