// Lemmas for the claims in ../stock.stet.
part of stock

// By induction from the back. The two cells of the move are neighbors, and are taken off together.
proof fn lineup_outlasts_move(
  before: Map<Cell, Wheel>,
  after: Map<Cell, Wheel>,
  cells: [Cell],
  from: Cell,
  to: Cell,
) {
  require tunnels.has_no_repeats(cells)
  require every at in cells {
    at == from or at == to or if_shelved(after, at) == if_shelved(before, at)
  }

  require if_shelved(after, to) == if_shelved(before, from)
  require if_shelved(after, from) is none and if_shelved(before, to) is none
  require if_shelved(before, from) is none or every depth, cell in cells {
    (cell != from or tunnels.is_next_to(cells, depth, to))
      and (cell != to or tunnels.is_next_to(cells, depth, from))
  }

  claim lineup(after, cells) == lineup(before, cells)

  last = cells.last() else return
  if if_shelved(after, last) == if_shelved(before, last) {
    lineup_outlasts_move(before, after, cells[..cells.size - 1], from, to)
  } else {
    lineup_outlasts_move(before, after, cells[..cells.size - 2], from, to)
  }
}

proof fn empty_lane_is_harmless(stock: Stock, due: Int) {
  claim if stock.has_empty_lane() {
    any other in stock.shelves() {
      other.has_free_place() and not other.is_in_front_of_sooner(due)
    }
  }
}
