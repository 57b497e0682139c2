// Turns a stroke of the pointer into a route that can be carved.
import ../rules/cell { Cell }
import ../rules/layout
import ../rules/tunnels { Tunnels }

// The stroke runs through uncut rock, though either end may be on the track or at a dead end. It's
// a drag once the pointer has left the first cell.
pub type Sketch { galleries: Tunnels, stroke: List<Cell>, is_drag: Bool = false }

// It's none where no carving can begin, as in the sky or halfway along a gallery.
pub fn Sketch.start(galleries: Tunnels, at: Cell) -> Sketch? {
  sketch = Sketch { galleries, stroke: [at] }
  if sketch.is_opening(at) or galleries.is_uncut(at) { sketch } else { none }
}

fn Sketch.is_opening(self, at: Cell) -> Bool {
  layout.is_on_track(at) or @galleries.dead_end_at(at) is not none
}

// Takes in galleries that have turned to rock since the stroke began.
pub fn Sketch.resurvey(edit self, take galleries: Tunnels) { @galleries = galleries }

// Follows the pointer as far as it can. Going back over the stroke rubs it out.
pub fn Sketch.extend(edit self, to: Cell) {
  if to != @stroke[0] { @is_drag = true }
  if @stroke.find(to) is some(index) { @stroke.truncate(index + 1) }
  if @stroke.size == 1 and runs_along_track(@stroke[0], to) { @stroke = [to] }
  while @step_toward(to) is some(next) { @stroke.push(next) }
}

// Two cells of the track that are far apart are on opposite sides of the loop.
fn runs_along_track(from: Cell, to: Cell) -> Bool {
  layout.is_on_track(from) and layout.is_on_track(to) and from.distance_squared(to) < 100
}

fn Sketch.step_toward(self, to: Cell) -> Cell? {
  tip = try @stroke.last()
  if @stroke.size > 1 and @is_opening(tip) { return none }
  tip.neighbors()
    .filter(next => next.distance_squared(to) < tip.distance_squared(to) and not @stroke.has(next))
    .filter(
      next => @galleries.is_uncut(next) or (@is_opening(next) and not runs_along_track(tip, next))
    )
    .min_by(next => next.distance_squared(to))
}

// The cells to cut through, beginning with the opening that the drill starts from.
pub fn Sketch.route(self) -> List<Cell> {
  wanted = @wanted()
  wanted[..@cuttable_length(wanted)]
}

// Whether the route stops short with free rock ahead, as it only does at the longest dead end.
pub fn Sketch.is_too_long(self) -> Bool {
  wanted = @wanted()
  wanted.get(@cuttable_length(wanted)) is some(next) and @galleries.is_uncut(next)
}

pub fn Sketch.is_click_to_join(self) -> Bool { not @is_drag and @join_through() is not none }

fn Sketch.wanted(self) -> List<Cell> {
  if @join_through() is some(join) { return join }

  ways = [@stroke, @stroke.reversed()].filter_map(way => @connected(way))
  drawn = @with_join(ways.min_by(way => way.size) else return [])
  @in_full(drawn) else drawn
}

// The route that joins two dead ends through a stroke of one cell. Those on opposite sides come
// first, and only a click joins two that meet at a corner.
fn Sketch.join_through(self) -> List<Cell>? {
  [at] = @stroke else return none
  (left, right, up, down) =
    (at.shifted(-1, 0), at.shifted(1, 0), at.shifted(0, -1), at.shifted(0, 1))
  var ways: List<List<Cell>> = [[left, at, right], [up, at, down]]
  if not @is_drag {
    ways += [[left, at, up], [left, at, down], [right, at, up], [right, at, down]]
  }

  ways
    .filter(way => [way[0], way[2]].all(end => @galleries.dead_end_at(end) is not none))
    .filter_map(way => @in_full(way))
    .first()
}

// A way between two openings may have to be drilled from its far end, as when the near one is as
// long as a dead end can be. It's none if all of it can't be cut from either.
fn Sketch.in_full(self, way: List<Cell>) -> List<Cell>? {
  [way, way.reversed()].first_where(route => @cuttable_length(route) == route.size)
}

// A route that stops just short of a dead end was surely meant to join it.
fn Sketch.with_join(self, route: [Cell]) -> List<Cell> {
  if route.size < 2 { return route }
  (behind, tip) = (route[route.size - 2], route[route.size - 1])
  ahead = tip.shifted(tip.x - behind.x, tip.y - behind.y)
  if @galleries.is_uncut(tip) and @galleries.dead_end_at(ahead) is not none {
    route + [ahead]
  } else {
    route
  }
}

// The stroke, after the shortest approach to its first cell from an opening.
fn Sketch.connected(self, stroke: [Cell]) -> List<Cell>? {
  if @is_opening(stroke[0]) { return stroke }

  var ways = Deque<List<Cell>>(), seen = Set.of(stroke)
  ways.push_back(stroke)
  while ways.pop_front() is some(way) {
    for next in way[0].neighbors() {
      longer = [next] + way
      if @is_opening(next) and @cuttable_length(longer) > longer.size - stroke.size {
        return longer
      }

      if not seen.has(next) and @galleries.is_uncut(next) {
        seen.add(next)
        ways.push_back(longer)
      }
    }
  }

  none
}

fn Sketch.cuttable_length(self, route: [Cell]) -> Int {
  var trial = copy @galleries
  trial.cut_along(route)
}
