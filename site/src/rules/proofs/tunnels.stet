// Lemmas for the claims in ../tunnels.stet.
part of tunnels

// Whether a cell that's in both lanes has the same neighbors in each.
spec fn steps_agree(one: [Cell], other: [Cell]) -> Bool {
  every i in 1..one.size {
    every j in 0..other.size {
      (one[i] != other[j] or is_next_to(other, j, one[i - 1]))
        and (one[i - 1] != other[j] or is_next_to(other, j, one[i]))
    }
  }
}

proof fn lanes_agree(one: [Cell], other: [Cell]) {
  require has_no_repeats(other)
  require identical(one, other) or are_mirrored(one, other) or are_apart(one, other)
  claim steps_agree(one, other)
}

// Whether these are the same lanes, and none counts for less in `more`.
spec fn counts_for_more(less: [Lane], more: [Lane], less_turn: Int, more_turn: Int) -> Bool {
  less.size == more.size and every i in 0..less.size {
    less[i].twin == more[i].twin
      and cells_left(less[i], less_turn) <= cells_left(more[i], more_turn)
  }
}

// The places gain at least what any two lanes do. A number that's out of range stands for no lane.
proof fn gains_add_up(less: [Lane], more: [Lane], less_turn: Int, more_turn: Int, a: Int, b: Int) {
  require a != b and counts_for_more(less, more, less_turn, more_turn)
  claim more.sum(lane => halves(lane, more_turn)) - less.sum(lane => halves(lane, less_turn))
    >= (if 0 <= a < less.size {
      halves(more[a], more_turn) - halves(less[a], less_turn)
    } else {
      0
    })
      + (if 0 <= b < less.size {
        halves(more[b], more_turn) - halves(less[b], less_turn)
      } else {
        0
      })

  if less.size > 0 {
    gains_add_up(less[..less.size - 1], more[..more.size - 1], less_turn, more_turn, a, b)
  }
}

// A gallery that counts again adds as much to the places as it can to the longest dig.
proof fn only_gains(less: Tunnels, more: Tunnels, wheels: Int, less_turn: Int, more_turn: Int) {
  require counts_for_more(less.lanes, more.lanes, less_turn, more_turn)
  require less.has_room_to_dig(wheels, less_turn)
  claim more.has_room_to_dig(wheels, more_turn)

  free = more.places(more_turn) - wheels
  prove every a, one in more.lanes { cells_left(one, more_turn) <= free } by {
    gains_add_up(less.lanes, more.lanes, less_turn, more_turn, a, one.twin else -1)
  }

  prove every a, one in more.lanes {
    every b, other in more.lanes {
      if a != b and one.twin is none and other.twin is none {
        cells_left(one, more_turn) + cells_left(other, more_turn) <= free
      }
    }
  }
}
