test "when a gallery turns to rock, the logbook keeps the other moves and lanes under their new numbers" {
  var log = Logbook()
  for wheel, (from, to) in [(0, 2), (4, 1), (3, 2), (2, 4)] {
    expect log.begin(Move { wheel, due: 0, from, to }, wheel)
  }

  log.forget(Gallery { first: 1, last: 3 })
  expect log.under_way.map(move => (move.wheel, move.from, move.to)) == [(0, 0, 1), (3, 1, 2)]
  expect log.left.values() == [[0], [2], [], [1]]
}
