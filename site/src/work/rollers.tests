import ../rules/shelf

// There are few days to choose from, so that some wheels are due together.
type Day = Int where 0 <= it <= 5
type Row = List<Day> where 1 <= it.size <= 7

test "once the wheels are at rest, a new one has a place if any is free" (row: Row, due: Day) {
  (free, is_through) = (each(1, 2, 3), each(false, true))
  cells = List.filled_by(row.size + free, depth => Cell(14 + depth, 3))
  var galleries = Tunnels()
  expect galleries.cut_along([Cell(14, 2)] + cells) == cells.size + 1

  held = row.map(day => Int(day))
  var shelves: List<Shelf> = [at_rest(galleries, 0, held)]
  if is_through {
    end = cells[cells.size - 1]
    expect galleries.cut(end, end.shifted(0, -1))
    shelves = [at_rest(galleries, 0, held), at_rest(galleries, 1, held.reversed())]
    expect shelves[1].dues == shelves[0].dues.reversed()
  }

  expect not shelf.allowed_lanes(shelves, due).is_empty()
}
