// The world is a grid of cells, each just large enough for one wheel.

// x runs to the right and y runs down. Row 0 is the first one below the meadow.
pub data Cell { x: Int, y: Int }

pub fn Cell.new(x: Int, y: Int) -> Cell { Cell { x, y } }

// Cells that only touch at a corner aren't beside each other.
pub fn Cell.is_beside(self, other: Cell) -> Bool {
  claim result
    == ((@x == other.x and (@y - other.y) is -1 | 1)
      or (@y == other.y and (@x - other.x) is -1 | 1))

  (@x - other.x).abs() + (@y - other.y).abs() == 1
}

expect Cell(3, 4).is_beside(Cell(3, 5)) and Cell(3, 4).is_beside(Cell(2, 4))
expect not Cell(3, 4).is_beside(Cell(4, 5)) and not Cell(3, 4).is_beside(Cell(3, 4))

pub fn Cell.shifted(self, across: Int, down: Int) -> Cell { Cell(@x + across, @y + down) }

// Left and right come first, so that a search prefers to run level.
pub fn Cell.neighbors(self) -> List<Cell> {
  [@shifted(-1, 0), @shifted(1, 0), @shifted(0, -1), @shifted(0, 1)]
}

pub fn Cell.distance_squared(self, other: Cell) -> Int {
  (@x - other.x).pow(2) + (@y - other.y).pow(2)
}

// Whether `to` comes straight after `from` on this way.
pub fn is_step(way: [Cell], from: Cell, to: Cell) -> Bool {
  claim result == any i in 1..way.size { way[i - 1] == from and way[i] == to }

  for i in 1..way.size {
    if way[i - 1] == from and way[i] == to { return true }
  }

  false
}
