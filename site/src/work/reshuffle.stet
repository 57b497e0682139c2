// Which wheels have a better place to go to at night, and which are on their way to one.
//
// A move takes a wheel from an untidy gallery to a tidy one, or from a tidy one to a fuller one,
// and buries nothing. That can't go on for ever, so long as each wheel gets the place it was lifted
// for.
import ../rules/layout
import ../rules/shelf { Shelf }
import ../rules/stock { Stock, Wheel }
import ../rules/tunnels { Gallery, Tunnels }
import ./choice
import ./rollers

// A gallery with no more wheels than this is worth emptying for tomorrow's batches.
const few_wheels = 4

// `wheel` is an id, and `from` and `to` are lanes.
pub data Move { wheel: Int, due: Int, from: Int, to: Int }

// `under_way` is in the order of lifting. `left` has the lanes that each wheel was moved out of.
pub type Logbook {
  under_way: List<Move> = [],
  left: Map<Int, List<Int>> = Map(),
  last_lift: Int? = none,
}

pub fn Logbook.new() -> Logbook { Logbook {} }

spec fn Logbook.has_left(self, wheel: Int, lane: Int) -> Bool {
  @left.get(wheel) is some(lanes) and lanes.has(lane)
}

// Refuses a second move in one tick, since that was planned without knowing of the first.
pub fn Logbook.begin(edit self, move: Move, now: Int) -> Bool {
  // The lane that the wheel leaves is noted, and no earlier one is forgotten.
  claim result == (old @last_lift != now)
  claim if result { @has_left(move.wheel, move.from) } else { identical(self, old self) }
  claim every wheel, lanes in old @left {
    every lane in lanes { @has_left(wheel, lane) }
  }

  if @last_lift == now { return false }
  @last_lift = now
  @under_way.push(move)
  @left.get_or_insert(move.wheel, []).push(move.from)
  true
}

// A move is over once its wheel is shelved, or is wanted in the shop.
pub fn Logbook.catch_up(edit self, stored: Stock) {
  // Where a wheel has been is remembered for as long as it's in the cave.
  claim every _, wheel in stored.wheels { @left.get(wheel.id) == (old @left).get(wheel.id) }

  if @under_way.is_empty() { return }
  by_id = Map.of(stored.wheels.values(), wheel => (wheel.id, wheel))
  @left.retain((id, _) => by_id.has(id))
  @under_way = @under_way.filter_map(move => {
    wheel = try by_id.get(move.wheel)
    if wheel.is_shelved or wheel.cheese.is_wanted(stored.now) { return none }

    // An order may have brought its date forward.
    Move { ..move, due: wheel.cheese.due }
  })
}

// A gallery has turned to rock. A wheel that was on its way to it, or from it, is stored as a
// dug-out one would be.
pub fn Logbook.forget(edit self, gone: Gallery) {
  // No other lane that a wheel has left is forgotten.
  claim every wheel, lanes in old @left {
    every lane in lanes { gone.has(lane) or @has_left(wheel, gone.renumber(lane)) }
  }

  @under_way = @under_way
    .filter(move => not gone.has(move.from) and not gone.has(move.to))
    .map(move => Move { ..move, from: gone.renumber(move.from), to: gone.renumber(move.to) })
  for _, edit lanes in @left {
    lanes = lanes.filter(lane => not gone.has(lane)).map(lane => gone.renumber(lane))
  }
}

// The shelves as they'll be when the wheels that are being moved have arrived. `booked` leaves out
// the moves that have lost their places.
pub type Outlook {
  galleries: read Tunnels,
  log: read Logbook,
  shelves: List<Shelf>,
  pub readonly booked: List<Move> = [],
}

pub fn Outlook.new(galleries: Tunnels, shelves: [Shelf], log: Logbook) -> Outlook {
  var ahead =
    List.filled_by(shelves.size, lane => rollers.at_rest(galleries, lane, shelves[lane].held()))
  var booked = List<Move>()
  for move in log.under_way {
    if ahead[move.to].welcomes(move.due) {
      add_wheel(edit ahead, galleries, move)
      booked.push(move)
    }
  }

  Outlook { galleries, log, shelves: ahead, booked }
}

fn add_wheel(edit shelves: List<Shelf>, galleries: Tunnels, move: Move) {
  held = [move.due] + shelves[move.to].held()
  shelves[move.to] = rollers.at_rest(galleries, move.to, held)
  if galleries.lanes[move.to].twin is some(twin) {
    shelves[twin] = rollers.at_rest(galleries, twin, held.reversed())
  }
}

// Where a lane's front wheel should go, if anywhere. The wheels that would have to follow it for
// that to do any good need places too.
pub fn Outlook.next_move(self, stored: Stock, lane: Int) -> Move? {
  claim if result is some(move) { move.from == lane and @is_improvement(@shelves, move) }

  // A wheel that has lost its place may take any other, so nothing is promised until it's shelved.
  if @booked.size < @log.under_way.size { return none }
  if @booked.any(move => @galleries.is_same_gallery(move.to, lane)) { return none }

  count = try worth_moving(@shelves[lane])
  wheels = @galleries.lanes[lane].cells
    .filter_map(at => stored.wheels.get(at))
    .filter(wheel => wheel.is_shelved)
  first = try @best_move(@shelves, lane, wheels[0])
  if count == 1 or @can_follow(first, wheels[1..count]) { first } else { none }
}

fn Outlook.can_follow(self, first: Move, followers: [Wheel]) -> Bool {
  var trial = copy @shelves, move = first
  for wheel in followers {
    add_wheel(edit trial, @galleries, move)
    trial[move.from] = rollers.at_rest(@galleries, move.from, trial[move.from].held()[1..])
    move = @best_move(trial, move.from, wheel) else return false
  }

  true
}

// How many wheels have to come out to empty a gallery or, if it's untidy, to get at one that's
// burying another.
fn worth_moving(source: Shelf) -> Int? {
  held = source.held()
  if source.buried_count() == 0 {
    return if 1 <= held.size <= few_wheels { held.size } else { none }
  }

  for ahead, due in held {
    behind = Shelf { ..source, dues: held[ahead + 1..].map(other => some(other)) }
    if behind.would_bury(due) { return ahead + 1 }
  }

  none
}

spec fn Outlook.is_improvement(self, shelves: [Shelf], move: Move) -> Bool {
  (source, target) = (shelves[move.from], shelves[move.to])

  // The place has room, has nothing buried and gets nothing buried.
  is_harmless = target.is_door_clear()
    and target.buried_count() == 0
    and not target.is_in_front_of_sooner(move.due)

  // A tidy gallery is emptied only into fuller ones.
  is_progress = source.buried_count() > 0 or target.held().size > source.held().size

  // It's in another gallery, and not in one that the wheel has left, by either door.
  is_new = not @is_in_gallery_of(move.to, move.from) and every former: Int {
    if @log.has_left(move.wheel, former) { not @is_in_gallery_of(move.to, former) }
  }

  is_harmless and is_progress and is_new
}

spec fn Outlook.is_in_gallery_of(self, lane: Int, other: Int) -> Bool {
  lane == other or @galleries.lanes.get(other)?.twin == lane
}

// A wheel isn't taken back to a gallery that it was moved out of, however well it would fit by now.
fn Outlook.best_move(self, shelves: [Shelf], from: Int, wheel: Wheel) -> Move? {
  claim if result is some(move) {
    move == Move { wheel: wheel.id, due: wheel.cheese.due, from, to: move.to }
      and @is_improvement(shelves, move)
  }

  // No better place is overlooked.
  claim if result is none {
    every lane in 0..shelves.size {
      not @is_improvement(shelves, Move { wheel: wheel.id, due: wheel.cheese.due, from, to: lane })
    }
  }

  (due, door) = (wheel.cheese.due, @galleries.lanes[from].door)
  left = [from] + (@log.left.get(wheel.id) else [])
  to = try better_lanes(shelves, from, due)
    .filter(lane => not left.any(former => @galleries.is_same_gallery(former, lane)))
    .min_by(
      lane => choice.misfit(shelves[lane], due)
        + layout.track_distance(door, @galleries.lanes[lane].door)
    )
  Move { wheel: wheel.id, due, from, to }
}

// Any tidy gallery is better than an untidy one, but a tidy one is only emptied into fuller ones.
fn better_lanes(shelves: [Shelf], from: Int, due: Int) -> List<Int> {
  fewest = if shelves[from].buried_count() > 0 { 0 } else { shelves[from].held().size + 1 }
  List
    .filled_by(shelves.size, lane => Int(lane))
    .filter(lane => shelves[lane].welcomes(due) and shelves[lane].held().size >= fewest)
}
