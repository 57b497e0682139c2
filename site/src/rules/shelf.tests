test "in a dead end, a wheel buries any that's due sooner, however deep, but not its equal" {
  shelf = Shelf { dues: [none, 9, 5, 9] }
  expect shelf.would_bury(6) and not shelf.would_bury(5)
  expect [0, 1, 2, 3].filter(depth => shelf.is_buried(depth)) == [2]
}

test "a through gallery works as a queue" {
  expect not Shelf { dues: [none, 7, 5, 3], is_through: true }.would_bury(9)
  expect Shelf { dues: [none, 3, 5, 7], is_through: true }.would_bury(9)
  expect not Shelf { dues: [7, 5, 3], is_through: true }.is_buried(1)
  expect Shelf { dues: [7, 3, 5], is_through: true }.is_buried(1)
}

test "a wheel may only bury another when every gallery with room would" {
  (early, late) = (Shelf { dues: [none, 3] }, Shelf { dues: [none, 8] })
  (empty, full) = (Shelf { dues: [none] }, Shelf { dues: [99] })
  expect allowed_lanes([early, late, full, empty], 5) == [1, 3]
  expect allowed_lanes([early, late, full, empty], Int.max_value()) == [3]
  expect allowed_lanes([early, late, full], 9) == [0, 1]
  expect allowed_lanes([full], 5).is_empty() and allowed_lanes([], 5).is_empty()
}

test "a wheel waits for a harmless gallery whose wheels are still rolling away from the door" {
  (early, rolling) = (Shelf { dues: [none, 3] }, Shelf { dues: [8, none] })
  expect allowed_lanes([early, rolling], 5).is_empty()
  expect allowed_lanes([early, rolling], 9) == [0]
}

test "a closed gallery takes no wheel, and isn't waited for" {
  (early, closed) = (Shelf { dues: [none, 5] }, Shelf { dues: [none], is_closed: true })
  expect allowed_lanes([early, closed], 9) == [0] and allowed_lanes([closed], 9).is_empty()
  expect not closed.welcomes(9)
}
