// Lemmas for the claims in ../tunnels.stet.
part of tunnels

// Whether a cell that's in both lanes has the same neighbors in each.
spec fn steps_agree(one: [Cell], other: [Cell]) -> Bool {
  every i in 1..one.size {
    every j in 0..other.size {
      (one[i] != other[j] or is_next_to(other, j, one[i - 1]))
        and (one[i - 1] != other[j] or is_next_to(other, j, one[i]))
    }
  }
}

proof fn lanes_agree(one: [Cell], other: [Cell]) {
  require has_no_repeats(other)
  require identical(one, other) or are_mirrored(one, other) or are_apart(one, other)
  claim steps_agree(one, other)
}
