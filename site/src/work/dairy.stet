// The dairy's usual batches. It has no state, so it can also say what it made last week.
import random
import ../rules/calendar { day, hour }
import ../rules/cheese { Cheese, Kind }
import ../rules/tunnels { Tunnels, room_lasts }

const seed = 3
const ticks_per_batch = 2 * hour
const ticks_per_wheel = 6

// The shuttles couldn't keep up with more.
const largest_average_batch = 7

// Each batch is promised to one of the day's markets.
const market_hours = [7, 9, 11, 13]

// The wheel that's finished at this tick. A batch's wheels are alike, and a larger cave gets larger
// batches, and keeps them for longer once they're ripe.
pub fn finished_at(now: Int, capacity: Int) -> Cheese? {
  into_batch = now.floor_mod(ticks_per_batch)
  if not (6 <= calendar.hour_of(now) < 18) or into_batch % ticks_per_wheel != 0 { return none }

  made = now - into_batch
  var rng = random.stream(seed, made)
  batch_size = min(capacity / 34, largest_average_batch) + rng.between(-2, 2)
  if into_batch / ticks_per_wheel >= batch_size { return none }

  kind = Kind.all[rng.below(Kind.all.size)]
  days_kept = rng.between(1, max(2, capacity / 40 - 3))
  due_day = made.floor_div(day) + kind.days_to_ripen + days_kept
  Cheese { kind, made, due: due_day * day + market_hours[rng.below(market_hours.size)] * hour }
}

// The usual batches stop at this many wheels. That leaves room to dig out the longest gallery, even
// one that's joined later, and more for each buried wheel, since a full cave that's out of order
// has no room to put itself right. It goes by the galleries that aren't marked.
pub fn most_wheels(tunnels: Tunnels, buried: Int = 0) -> Int {
  claim if buried >= 0 { tunnels.has_room_to_dig(result, tunnels.closed_turn) }

  // So the dairy never keeps a marked gallery waiting.
  claim if buried >= 0 { tunnels.has_room_to_dig(result, tunnels.last_turn) }

  room = tunnels.unmarked_room()
  proof room_lasts(tunnels, room, tunnels.closed_turn, tunnels.last_turn)
  min(tunnels.unmarked_capacity() * 7 / 8, room) - 2 * buried
}

test "even for a huge cave, a day's cheese is no more than the shuttles can move" {
  made = List.filled_by(10 * day, now => finished_at(now, 800)).filter_map(one => one)
  expect 10 * 35 < made.size < 10 * 45
  expect made.all(one => one.is_ripe(one.due))
}
