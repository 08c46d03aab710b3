// The world's year is short, so that a whole migration can be watched in a few minutes.
import ../rules/clock { Time, day, hour, week }

pub const year_weeks = 24

// The clock starts at midwinter, and the ships and whales have this long to spread out before
// anyone is watching.
pub const opening = 5 * week

pub fn hours_in(seconds: Int) -> F32 { F32(seconds) / F32(hour) }

pub fn years_at(now: Time) -> F32 { F32(F64(now) / F64(year_weeks * week)) }

// Such as "Spring, week 2, Friday". Midwinter is in the middle of winter's weeks.
pub fn date_at(now: Time) -> Text {
  season_weeks = year_weeks / 4
  weeks = now / week + season_weeks / 2
  season = ["Winter", "Spring", "Summer", "Autumn"][weeks / season_weeks % 4]
  "{season}, week {weeks % season_weeks + 1}, {weekday_at(now)}"
}

pub fn weekday_at(time: Int) -> Text {
  ["Monday", "Tuesday", "Wednesday", "Thursday", "Friday", "Saturday", "Sunday"][time / day % 7]
}

expect date_at(0) == "Winter, week 4, Monday"
expect date_at(4 * week + 4 * day) == "Spring, week 2, Friday"
expect date_at(21 * week - 1) == "Autumn, week 6, Sunday"
