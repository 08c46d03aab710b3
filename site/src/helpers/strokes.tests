// Strokes for the tests to make: straight ones, some that many tests share, and random ones.
import random
import shading { Vec2, vec2 }
import ../rules/clock { week }
import ../rules/fortnight { Fortnight }
import ../rules/zones { Period }
import ../sea/marks { Marks, Pen, Stroke }

// The brush's radius in a window of 1344 by 740.
const usual_radius: F32 = 115

pub fn straight(
  pen: Pen,
  from: Vec2,
  to: Vec2,
  radius: F32 = usual_radius,
  period: Period = :all_year,
) -> Stroke {
  var stroke = Stroke(pen, from, radius, period: period)
  stroke.extend(to)
  stroke
}

// The band runs from the north coast to the south, just east of the gray whales.
pub const band_north = vec2(1000, 300)
pub const band_south = vec2(1000, 2400)

pub fn band(
  pen: Pen = :zone(:slow),
  radius: F32 = usual_radius,
  period: Period = :all_year,
) -> Stroke {
  straight(pen, band_north, band_south, radius: radius, period: period)
}

pub fn whole_sea(pen: Pen = :zone(:slow), period: Period = :all_year) -> Stroke {
  Stroke(pen, vec2(1800, 1300), 3000, period: period)
}

pub fn anywhere(edit dice: random.Rng) -> Vec2 {
  vec2(F32(dice.below(3600)), F32(dice.below(2600)))
}

// The fortnights are mostly today's and those near it, so that their strokes meet.
pub fn any_period(edit dice: random.Rng, now: Int) -> Period {
  if dice.below(4) == 0 { return :all_year }
  :during(Fortnight.at(now + (dice.below(4) - 1) * 2 * week))
}

pub fn any_stroke(edit dice: random.Rng, now: Int) -> Stroke {
  pens: List<Pen> = [:zone(:slow), :zone(:slow), :zone(:gentle), :zone(:gentle), :lane, :eraser]
  (pen, period) = (pens[dice.below(pens.size)], any_period(edit dice, now))
  (from, radius, to) = (anywhere(edit dice), F32(60 + dice.below(400)), anywhere(edit dice))
  straight(pen, from, to, radius: radius, period: period)
}

fn among_the_routes(edit dice: random.Rng) -> Vec2 {
  vec2(F32(300 + dice.below(2900)), F32(400 + dice.below(1950)))
}

// Up to five dabs and strokes, each with one of these pens.
pub fn scribble(edit marks: Marks, pens: [Pen], edit dice: random.Rng) {
  for _ in 0..=dice.below(5) {
    (from, toward) = (among_the_routes(edit dice), among_the_routes(edit dice))
    (pen, radius) = (pens[dice.below(pens.size)], F32(70 + dice.below(130)))
    marks.apply(straight(pen, from, from.mix(toward, F32(dice.below(4)) / 3), radius: radius))
  }
}
