// Speeds and headings, for the things that move.
import shading { direction }
import ../rules/chart { Pace }
import ../rules/clock { hour }

pub fn knots_at(pace: Pace) -> F32 { F32(hour) / F32(pace) }

// The shorter way round from one angle to another.
pub fn turn_between(from: F32, to: F32) -> F32 {
  turn = direction(to - from)
  turn.y.atan2(turn.x)
}

expect knots_at(360) == 10 and knots_at(180) == 20
expect (turn_between(6, 0.5) - 0.783).abs() < 0.001 and (turn_between(0.5, 6) + 0.783).abs() < 0.001
