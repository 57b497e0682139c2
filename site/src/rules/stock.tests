const gouda = Cheese { kind: :gouda, made: 0, due: 5 * calendar.day }

// Shelves a new wheel without asking the rule, so that a test can fill a gallery in any order.
pub fn plant(edit stock: Stock, at: Cell, cheese: Cheese) {
  expect stock.tunnels.lanes.any(lane => lane.cells.has(at)) and stock.receive(at, cheese)
  if edit stock.wheels.get(at) is some(wheel) { wheel.is_shelved = true }
}

fn stock_with(cells: [Cell], now: Int = 0) -> Stock {
  var stock = Stock(now, Tunnels())
  for cell in cells { expect stock.receive(cell, gouda) }
  stock
}

test "a wheel can't enter a cell until the tick after another has left it" {
  var stock = stock_with([Cell(14, 2), Cell(13, 2)])
  expect not stock.move(Cell(14, 2), Cell(13, 2))
  expect stock.move(Cell(13, 2), Cell(13, 3))
  expect not stock.move(Cell(14, 2), Cell(13, 2))
  stock.tick()
  expect stock.move(Cell(14, 2), Cell(13, 2))
}

test "a wheel moves by one cell in a tick" {
  var stock = stock_with([Cell(13, 2)])
  expect not stock.move(Cell(13, 2), Cell(13, 4))
  expect stock.move(Cell(13, 2), Cell(13, 3))
  expect not stock.move(Cell(13, 3), Cell(13, 4))
}

test "a Gouda can leave after three days, and not a tick sooner, even if it's ordered" {
  var stock = stock_with([Cell(0, 0)], now: 3 * calendar.day - 1)
  stock.order(Cell(0, 0))
  expect stock.ship(Cell(0, 0)) is none
  stock.tick()
  expect stock.ship(Cell(0, 0))?.cheese.due == 3 * calendar.day
  expect stock.wheels.size == 0
}

test "a place that was fair is refused once a new gallery would avoid burying" {
  var stock = stock_with([Cell(11, 5)])
  expect stock.cut(Cell(13, 5), Cell(12, 5)) and stock.cut(Cell(12, 5), Cell(11, 5))
  expect stock.shelve(0, 1)
  expect stock.receive(Cell(12, 5), Cheese { ..gouda, due: gouda.due + 1 })

  var roomier = copy stock
  expect roomier.cut(Cell(30, 9), Cell(31, 9))
  expect not roomier.shelve(0, 0)
  expect stock.shelve(0, 0)
}

// Three dead ends of three cells lie side by side, west of the track.
fn side_by_side() -> Stock {
  var stock = Stock(0, Tunnels())
  for y in 4..=6 {
    for x in reverse 11..=13 { expect stock.cut(Cell(x, y), Cell(x - 1, y)) }
  }

  stock
}

test "a wheel can't be shelved behind a later one, though it would be harmless at the door" {
  var stock = side_by_side()
  plant(edit stock, Cell(11, 4), Cheese { ..gouda, due: gouda.due + 1 })
  expect stock.receive(Cell(10, 4), gouda) and not stock.shelve(0, 2)

  // Once the back is open, it's the foremost wheel from there.
  expect stock.cut(Cell(10, 4), Cell(10, 5))
  expect not stock.shelve(0, 2) and stock.shelve(1, 3)
}

// Where a lone wheel could go from this cell, once the first two galleries are joined at the back.
fn ways_from(at: Cell, is_shelved: Bool = false) -> List<Cell> {
  at.neighbors().filter(to => {
    var stock = side_by_side()
    expect stock.cut(Cell(10, 4), Cell(10, 5))
    if is_shelved { plant(edit stock, at, gouda) } else { expect stock.receive(at, gouda) }
    stock.move(at, to)
  })
}

test "a shelved wheel can't roll into the next gallery, across a bend or out of the door" {
  expect ways_from(Cell(12, 5), is_shelved: true) == [Cell(11, 5)]
  expect ways_from(Cell(10, 5), is_shelved: true) == [Cell(11, 5), Cell(10, 4)]
  expect ways_from(Cell(10, 6), is_shelved: true) == [Cell(11, 6)]
}

test "a carried wheel keeps to the passages, and goes one way on the track and the ramps" {
  expect ways_from(Cell(12, 5)) == [Cell(11, 5), Cell(13, 5)]
  expect ways_from(Cell(13, 5)) == [Cell(12, 5), Cell(13, 6)]
  expect ways_from(Cell(13, 1)) == [Cell(13, 2)] and ways_from(Cell(13, 2)) == [Cell(13, 3)]
  expect ways_from(Cell(30, 2)) == [Cell(29, 2), Cell(30, 1)]
  expect ways_from(Cell(30, 1)) == [Cell(30, 0)]
}

test "a gallery isn't filled in until it's closed, and the last wheel is clear of its door" {
  var stock = side_by_side()
  for x in reverse 8..=13 { expect stock.cut(Cell(x, 9), Cell(x - 1, 9)) }
  stock.mark_or_keep(0)
  expect not stock.fill(0)
  stock.close_galleries()
  expect stock.receive(Cell(12, 4), gouda) and not stock.shelve(0, 0) and not stock.fill(0)
  expect stock.move(Cell(12, 4), Cell(13, 4)) and not stock.fill(0)
  stock.tick()
  expect stock.fill(0) and stock.tunnels.capacity() == 12
}
