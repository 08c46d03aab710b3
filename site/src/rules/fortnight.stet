// The twelve fortnights of the year, and when each one comes round.
import ./clock { Time, week }

// `first_week` counts from the start of the season.
pub table Fortnight | season: Str | first_week: Int {
  spring_1_2        | "Spring"    | 1
  spring_3_4        | "Spring"    | 3
  spring_5_6        | "Spring"    | 5
  summer_1_2        | "Summer"    | 1
  summer_3_4        | "Summer"    | 3
  summer_5_6        | "Summer"    | 5
  autumn_1_2        | "Autumn"    | 1
  autumn_3_4        | "Autumn"    | 3
  autumn_5_6        | "Autumn"    | 5
  winter_1_2        | "Winter"    | 1
  winter_3_4        | "Winter"    | 3
  winter_5_6        | "Winter"    | 5
}

pub const fortnight_seconds = 2 * week

// The clock starts at midwinter, which is this long after the start of spring.
const since_spring = 21 * week

// A fortnight lasts exactly two weeks from 00:00 on its first Monday, in every year of 24 weeks.
// The first spring begins three weeks after midwinter.
pub spec fn Fortnight.includes(self, time: Int) -> Bool {
  (time - (3 + 2 * Int(self)) * week).floor_mod(24 * week) < 2 * week
}

pub fn Fortnight.at(now: Time) -> Fortnight {
  claim every fortnight: Fortnight { fortnight.includes(now) == (fortnight == result) }

  Fortnight.all[(now + since_spring) / fortnight_seconds % 12]
}

// The seconds until today's fortnight gives way to the next.
pub fn until_changeover(now: Time) -> Size {
  claim 0 < result <= 2 * week
  claim every time in now..now + result { Fortnight.at(now).includes(time) }
  claim not Fortnight.at(now).includes(now + result)

  fortnight_seconds - (now + since_spring) % fortnight_seconds
}

// When it began if it's today's, or else when it next begins.
pub fn Fortnight.begins(self, now: Time) -> Int {
  claim @includes(result) and not @includes(result - 1)
  claim now - 2 * week < result <= now + 22 * week
  claim (result <= now) == @includes(now)

  ahead = (Int(self) - Int(Fortnight.at(now))).floor_mod(12)
  now + until_changeover(now) + (ahead - 1) * fortnight_seconds
}

pub fn Fortnight.weeks(self) -> Text { "{@first_week}–{@first_week + 1}" }

pub fn Fortnight.label(self) -> Text { "{@season} {@weeks()}" }
