// The cave's time is counted in ticks. In one tick, a thing can move by one cell.

pub const hour = 24
pub const day = 24 * hour

pub fn hour_of(now: Int) -> Int { now.floor_mod(day) / hour }
