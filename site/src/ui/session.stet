// The world that's being watched, and what the person has done to it.
import extra/undo
import ../rules/course { hour }
import ../sea/marks { Marks, Stroke }
import ../sea/world { World }

const hours_a_second = 7.0

pub var world = World()
var history = undo.History<Marks>.new(max_steps: 100)

pub live can_undo = @history.can_undo()

pub fn pass_time(seconds: F64) {
  @world.advance((seconds * hours_a_second * F64(hour)).round().to_int_clamped(0, 100 * hour))
}

pub fn finish(stroke: Stroke) {
  before = copy @world.marks
  @world.apply(stroke)
  if @world.marks != before { @history.record(before) }
}

pub fn clear() {
  var marks = @world.marks
  @history.change(edit marks, (edit it) => { it = Marks() })
  @world.set_marks(marks)
}

pub fn undo_last() {
  var marks = @world.marks
  @history.undo(edit marks)
  @world.set_marks(marks)
}
