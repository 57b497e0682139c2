// The extra batches that the user asks the dairy for.
import ../rules/calendar { day, hour }
import ../rules/cheese { Cheese, Kind }
import ../rules/layout
import ../rules/stock { Stock }
import ../rules/tunnels { room_lasts }
import ./dairy

pub const batch_size = 4

// Twelve minutes.
const ticks_apart = hour / 5

// `batches` counts the presses that were granted, and `wheels` those that have come out.
pub type Extras {
  pub readonly batches: Int = 0,
  pub readonly wheels: Int = 0,
  asked_at: Int = 0,
  last_out_at: Int? = none,
}
  // No press makes more than four wheels, and only the latest batch can be unfinished.
  claim 0 <= @wheels and 4 * (@batches - 1) <= @wheels <= 4 * @batches

pub fn Extras.new() -> Extras { Extras {} }

pub fn Extras.is_busy(self) -> Bool { @wheels < batch_size * @batches }

// Begins a batch and says what kind it is, unless the last one is still to come out.
pub fn Extras.ask(edit self, now: Int) -> Kind? {
  claim if old @wheels < 4 * old @batches {
    result is none and identical(self, old self)
  } else {
    result == Kind.all[old @batches % 5]
      and identical(self, Extras { ..old self, batches: old @batches + 1, asked_at: now })
  }

  if @is_busy() { return none }
  @batches += 1
  @asked_at = now
  @kind()
}

fn Extras.kind(self) -> Kind { Kind.all[(@batches - 1) % Kind.all.size] }

// Whether this many extra wheels would fit now. They may crowd the cave, but mayn't take the room
// to dig, or keep a marked gallery waiting.
pub fn has_room_for(stored: Stock, count: Int) -> Bool {
  claim result
    == stored.tunnels.has_room_to_dig(stored.wheels.size + count, stored.tunnels.last_turn)

  stored.wheels.size + count <= stored.tunnels.unmarked_room()
}

// Puts the next wheel on the chute, unless it has to wait.
pub fn Extras.tick(edit self, edit stored: Stock) {
  // A wheel comes just when it may, and it's counted. Otherwise nothing changes.
  claim if (old self).may_send(old stored) {
    identical(self, Extras { ..old self, wheels: old @wheels + 1, last_out_at: stored.now })
      and stored.received == old stored.received + 1
      and stored.wheels.get(layout.chute[0])?.cheese is some(one)
      and one.kind == Kind.all[(@batches - 1) % 5]
      and one.made == @asked_at
      and one.due == one.ripe_at() + 24 * hour
      and not one.is_ordered
  } else {
    identical(self, old self) and identical(stored, old stored)
  }

  // It disturbs no other wheel, never takes the room to dig, and keeps no marked gallery waiting.
  claim identical(stored.tunnels, old stored.tunnels) and stored.now == old stored.now
  claim every at, wheel in old stored.wheels { stored.wheels.get(at) == wheel }
  claim if old stored.has_room_to_dig() { stored.has_room_to_dig() }
  claim stored.wheels.size == old stored.wheels.size
    or stored.tunnels.has_room_to_dig(stored.wheels.size, stored.tunnels.last_turn)

  if not @is_busy() or (@last_out_at is some(last) and stored.now - last < ticks_apart) { return }

  // It would still be leaving the top of the chute at the next tick, and a usual wheel that's
  // finished then would be lost.
  if dairy.finished_at(stored.now + 1, stored.tunnels.unmarked_capacity()) is not none { return }

  if not has_room_for(stored, 1) { return }

  kind = @kind()
  made = Cheese { kind, made: @asked_at, due: @asked_at + (kind.days_to_ripen + 1) * day }
  if not stored.receive(layout.chute[0], made) { return }
  @wheels += 1
  @last_out_at = stored.now
  proof room_lasts(
    stored.tunnels, stored.wheels.size, stored.tunnels.closed_turn, stored.tunnels.last_turn,
  )
}

spec fn Extras.may_send(self, stored: Stock) -> Bool {
  @wheels < 4 * @batches
    and (if @last_out_at is some(last) { 60 * (stored.now - last) >= 12 * hour })
    and stored.is_clear(layout.chute[0])
    and dairy.finished_at(stored.now + 1, stored.tunnels.unmarked_capacity()) is none
    and stored.tunnels.has_room_to_dig(stored.wheels.size + 1, stored.tunnels.last_turn)
}
