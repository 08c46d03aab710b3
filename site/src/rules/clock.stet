// The world's time, which is counted in whole seconds.

// Seconds on the world's clock, which can run for thirty million years.
pub type Time = Int where 0 <= it <= 1 << 50

pub const hour = 3600
pub const day = 24 * hour
pub const week_hours = 168
pub const week = week_hours * hour
