// The cave's time is counted in ticks. In one tick, a thing can move by one cell.

pub const ticks_per_second = 6
pub const hour = 30
pub const day = 24 * hour

pub fn hour_of(now: Int) -> Int { now.floor_mod(day) / hour }

pub fn is_quiet(now: Int) -> Bool { not (5 <= hour_of(now) < 19) }
