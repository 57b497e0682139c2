// The whole working cave, which moves on a tick at a time.
import ../rules/cell { Cell }
import ../rules/cheese { Kind }
import ../rules/layout
import ../rules/stock { Stock }
import ../rules/tunnels { Tunnels }
import ./crew { Crew }
import ./dairy
import ./drill { Drill }
import ./extras { Extras }
import ./opening
import ./orders { Order, Van }
import ./rollers

// No gallery may be marked if that would leave fewer places than this.
pub const fewest_places = 100

pub type Refusal = too_few_places | drilling

pub type Cave {
  pub readonly stock: Stock,
  pub readonly crew: Crew = Crew(),
  pub readonly drills: List<Drill> = [],
  pub readonly van: Van = Van {},
  pub readonly extras: Extras = Extras(),
  // The galleries that turned to rock in this tick, each with its doors.
  pub readonly fallen: List<List<Cell>> = [],
}
  // However it's carved, joined and marked, there's room to empty any gallery into the open ones.
  claim @stock.has_room_to_dig()

pub fn Cave.new() -> Cave { Cave { stock: opening.wheels(opening.galleries()) } }

pub fn Cave.tunnels(self) -> read Tunnels { @stock.tunnels }

// The places of the wheels that are stuck behind ones due later.
pub fn Cave.buried(self) -> List<Cell> {
  var places = List<Cell>()
  for lane, seen in @stock.shelves() {
    for depth, at in @tunnels().lanes[lane].cells {
      if seen.is_buried(depth) and not places.has(at) { places.push(at) }
    }
  }

  places
}

// The place of the wheel that's drawn in a cell. A moving wheel is still in the one that it's
// leaving.
pub fn Cave.wheel_seen_at(self, seen: Cell) -> Cell? {
  for at, wheel in @stock.wheels {
    if wheel.from == seen { return at }
  }

  none
}

// The place of the wheel with this id. It's none once that's been sold.
pub fn Cave.place_of(self, id: Int) -> Cell? {
  claim every at, wheel in @stock.wheels { (wheel.id == id) == (at == result) }
  claim (result is none) == every _, wheel in @stock.wheels { wheel.id != id }

  for at, wheel in @stock.wheels {
    if wheel.id == id { return at }
  }

  none
}

// The cell that the wheel with this id is drawn in. It's none once that's been sold.
pub fn Cave.where_seen(self, id: Int) -> Cell? {
  @place_of(id).map(place => @stock.wheels[place].from)
}

pub fn Cave.order(edit self, at: Cell) { @stock.order(at) }

pub fn Cave.call_surprise_order(edit self) -> Order? {
  called = try orders.surprise(@stock)
  for at in called.places { @order(at) }
  called
}

pub fn Cave.ask_for_extra_batch(edit self) -> Kind? {
  // The press itself makes no wheel, so none comes in a pause.
  claim identical(self, Cave { ..old self, extras: @extras })

  @extras.ask(@stock.now)
}

pub fn Cave.carve(edit self, route: [Cell]) {
  if route.size > 1 { @drills.push(Drill { route }) }
}

// The galleries as they'll be when all the drilling is done.
pub fn Cave.planned(self) -> Tunnels {
  var planned = @stock.tunnels.value
  for one in @drills { _ = planned.cut_along(one.route) }
  planned
}

// Why a lane's gallery can't be marked now, if it can't.
pub fn Cave.refusal(self, lane: Int) -> Refusal? {
  cells = @tunnels().lanes[lane].cells
  if @tunnels().unmarked_capacity() - cells.size < fewest_places { return :too_few_places }
  if @drills.any(one => one.route.any(at => cells.has(at))) { :drilling } else { none }
}

// Marks the gallery that has this cell, unless that's refused, or keeps it if it's marked.
pub fn Cave.mark_or_keep(edit self, at: Cell) {
  claim if old @stock.tunnels.lane_at(at) is some(lane) {
    @stock.tunnels.lanes[lane].is_marked() == (old self).may_be_marked(lane)
  } else {
    identical(self, old self)
  }

  // No click takes the cave below 100 places, or further below, and none touches a wheel.
  claim @stock.tunnels.unmarked_capacity() >= min(100, old @stock.tunnels.unmarked_capacity())
  claim identical(@stock.wheels, old @stock.wheels)

  lane = @tunnels().lane_at(at) else return
  if not @tunnels().lanes[lane].is_marked() and @refusal(lane) is not none { return }
  @stock.mark_or_keep(lane)
  @stock.close_galleries()
}

spec fn Cave.may_be_marked(self, lane: Int) -> Bool {
  cells = @stock.tunnels.lanes[lane].cells
  @stock.tunnels.lanes[lane].turn is none
    and @stock.tunnels.unmarked_capacity() >= 100 + cells.size
    and every one in @drills {
      every at in one.route { not cells.has(at) }
    }
}

pub fn Cave.tick(edit self) {
  @stock.tick()
  @sell()
  @run_drills()
  @stock.close_galleries()
  @crew.tick(edit @stock)
  @run_rollers()
  @fill_galleries()
  @make_cheese()
  @extras.tick(edit @stock)
}

fn Cave.sell(edit self) {
  shop = layout.hoist[layout.hoist.size - 1]
  if @stock.ship(shop) is some(sold) and sold.cheese.is_ordered { @van.load.push(sold) }
  @van.tick(@stock)
}

// Routes are drilled in the order they were drawn, since one may go on from another.
fn Cave.run_drills(edit self) {
  if not @drills.is_empty() { @drills[0].tick(edit @stock) }
  prove @stock.has_room_to_dig()
  @drills.retain(one => not one.is_done())
}

fn Cave.run_rollers(edit self) {
  rollers.convey(edit @stock, layout.chute)
  rollers.convey(edit @stock, layout.hoist)
  (galleries, blocked) = (copy @stock.tunnels, @crew.footprint(@tunnels()))
  for lane in 0..galleries.lanes.size {
    if galleries.is_first_lane(lane) { rollers.settle(edit @stock, galleries, lane, blocked) }
  }
}

// It goes backward, and by each gallery's first lane, so that no lane that's still to come is
// renumbered.
fn Cave.fill_galleries(edit self) {
  @fallen.clear()
  for lane in reverse 0..@tunnels().lanes.size {
    if @tunnels().is_first_lane(lane) { @fill(lane) }
  }
}

// Turns a lane's gallery to rock, if it's closed and holds no wheel or shuttle.
fn Cave.fill(edit self, lane: Int) {
  require 0 <= lane < @tunnels().lanes.size
  spec doomed = old @stock.tunnels.lanes[lane]
  spec is_ready = old @stock.tunnels.is_closed(doomed) and every cell in doomed.cells {
    (every one in old @crew.shuttles { one.at != cell and one.from != cell })
      and every at, wheel in old @stock.wheels { at != cell and wheel.from != cell }
  }

  claim if is_ready {
    @stock.tunnels.is_without(old @stock.tunnels, lane)
  } else {
    identical(self, old self)
  }

  claim identical(@stock.wheels, old @stock.wheels)

  if not @tunnels().is_closed(@tunnels().lanes[lane]) { return }
  if @tunnels().lanes[lane].cells.any(at => @crew.is_in(at)) { return }
  (gone, way) = (@tunnels().gallery(lane), @tunnels().with_doors(lane))
  if not @stock.fill(lane) { return }
  @crew.forget(gone)
  @fallen.push(way)
}

// A wheel isn't made if the cave is crowded, or the chute has backed up to the dairy.
fn Cave.make_cheese(edit self) {
  made = dairy.finished_at(@stock.now, @tunnels().unmarked_capacity()) else return
  is_crowded = @stock.wheels.size >= dairy.most_wheels(@tunnels(), buried: @buried().size)
  if not is_crowded { _ = @stock.receive(layout.chute[0], made) }
}
