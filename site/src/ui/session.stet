// The world that's being watched, and how fast its time goes by.
import ../rules/course { hour }
import ../sea/world { World }

const hours_a_second = 7.0

pub var world = World()

pub fn pass_time(seconds: F64) {
  @world.advance((seconds * hours_a_second * F64(hour)).to_int_clamped(0, 100 * hour))
}
