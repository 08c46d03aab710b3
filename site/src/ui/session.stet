// The world that's being watched, and what the person has done to it.
import extra/undo
import widgets/toasts
import ../rules/clock { hour }
import ../rules/fortnight { Fortnight }
import ../rules/timetable { Weeks }
import ../rules/zones { Period }
import ../sea/lines { Line }
import ../sea/marks { Stroke }
import ../sea/world { Change, World }
import ./news { Situation }
import ./schedule { Schedule }
import ./summary { Summary, estimate_for }

pub table Tempo | hours_a_second: F64 {
  paused        | 0
  steady        | 7
  fast          | 28
}

pub const periods: List<Period> = [Period.all_year] + Fortnight.all.map(it => Period.during(it))

// Undo takes back the change, and returns the calendar to the period that it was made in.
data Undoable { change: Change, made_in: Period }

pub var world = World()
var history = undo.History<Undoable?>.new(max_steps: 100)

pub var summary = Summary.of(@world)
pub var schedules = schedules_of(@world)
pub var tempo = Tempo.steady
pub var has_drawn = false

// The line whose service is open in the list, and the calendar's tab.
pub var open_line: Line? = none
pub var period = Period.all_year

// The fortnights that have zones, and what the chosen one would take.
pub var zoned: List<Fortnight> = []
pub var estimate: Text? = none

pub live can_undo = @history.can_undo()
pub live has_watchers = @world.watchers.is_on_duty
pub live sizes = @world.shipping.sizes

// The world changes on every frame, which is more often than anyone can read about it.
task keep_figures_fresh {
  var told = Situation.of(@world)
  loop {
    await sleep(200ms)
    @summary = Summary.of(@world)
    @schedules = schedules_of(@world)

    situation = Situation.of(@world)
    words = situation.news_since(told)
    if not words.is_empty() { toasts.show(words, duration: 6s) }
    told = situation
  }
}

fn schedules_of(shown: World) -> List<Schedule> {
  Line.all.map(line => Schedule.of(line, shown.shipping.services[Int(line)], shown.shipping.now))
}

// Asking for the tempo that it's already at goes back to the steady one.
pub fn toggle(wanted: Tempo) {
  @tempo = if @tempo == wanted { :steady } else { wanted }
}

pub fn set_open_line(line: Line?) { @open_line = line }

pub fn set_period(period: Period) {
  @period = period
  take_stock()
}

// Goes on or back through the calendar, and round from one end to the other.
pub fn shift_period(places_on: Int) {
  place = periods.find(@period) else panic("every period is offered")
  set_period(periods[(place + places_on).floor_mod(periods.size)])
}

// This is too slow for every frame, so it follows each thing that the person does.
fn take_stock() {
  @zoned = Fortnight.all.filter(fortnight => @world.marks.zones.has_any(:during(fortnight)))
  @estimate = @period.fortnight().map(fortnight => estimate_for(fortnight, @world))
}

pub fn set_watchers(is_on_duty: Bool) { @world.set_watchers(is_on_duty) }

pub fn pass_time(seconds: F64) {
  @world.advance(
    (seconds * @tempo.hours_a_second * F64(hour)).round().to_int_clamped(0, 100 * hour)
  )
}

pub fn finish(stroke: Stroke) {
  @has_drawn = true
  if @world.apply(stroke) is some(change) { record(change, stroke.period) }
}

pub fn clear() {
  if @world.clear(@period) is some(change) { record(change, @period) }
}

// `ships` is none for "Auto".
pub fn choose_ships(line: Line, ships: Weeks?) {
  if @world.choose_ships(line, ships) is some(change) { record(change, @period) }
}

fn record(change: Change, made_in: Period) {
  @history.record(Undoable { change, made_in })
  take_stock()
}

pub fn undo_last() {
  // The history swaps its last entry for one to keep for Redo. There's no Redo, so it's given none.
  var last: Undoable? = none
  @history.undo(edit last)
  Undoable { change, made_in } = last else return
  @world.take_back(change)
  set_period(made_in)
}
