import ./shuttles

test "through a busy day, wheels are drawn apart, and a load stays on its shuttle" {
  set_time_limit(8m)
  var cave = Cave()
  expect cave.call_surprise_order() is not none
  (now, phase) = (Conditions(0.0, 0.03), F32(each(0..3)) / 3)
  for _ in 0..calendar.day {
    cave.tick()
    drawn = figures(cave, phase, now, none)
    for index, one in drawn {
      expect drawn[..index].all(other => (other.at - one.at).length() >= 2 * radius)
    }

    for number, carrier in shuttles.figures(cave.crew, phase, now) {
      worker = cave.crew.shuttles[number]
      if worker.pause == 0 and worker.load(cave.stock) is not none {
        expect drawn.any(one => one.at == carrier.at)
      }
    }
  }
}

test "the gleam reaches a wheel that's due sooner first" {
  sooner = Cheese { kind: :gouda, made: 0, due: 0 }
  later = Cheese { ..sooner, due: 2 * calendar.day }
  (first, then) = (Conditions(42.0, 0.03), Conditions(61.0, 0.03))
  expect gleam_of(sooner, first) > 0.9 and gleam_of(later, first) == 0
  expect gleam_of(sooner, then) == 0 and gleam_of(later, then) > 0.9
}
