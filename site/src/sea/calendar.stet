// The world's year is short, so that a whole migration can be watched in a few minutes.
import ../rules/course { hour }
import ../rules/timetable { week }
import ../rules/voyage { Time }

pub const year_weeks = 24
pub const day = 24 * hour

// The clock starts at midwinter, and the ships and whales have this long to spread out before
// anyone is watching.
pub const opening = 5 * week

pub fn hours_in(seconds: Int) -> F32 { F32(seconds) / F32(hour) }

pub fn years_at(now: Time) -> F32 { F32(F64(now) / F64(year_weeks * week)) }
