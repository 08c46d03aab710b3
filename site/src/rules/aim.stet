// What the person is asked to do: cut the risk by 75%, with two extra ships at most.

const most_extra_ships = 2

// Some time that has passed. Each extra ship adds to `ship_seconds` for as long as it's in a fleet.
pub data ShipTime { seconds: Size = 0, ship_seconds: Int = 0 }

pub fn ShipTime.add(edit self, seconds: Size, extra_ships: Int) {
  claim @seconds == old @seconds + seconds
  claim @ship_seconds == old @ship_seconds + extra_ships * seconds

  @seconds += seconds
  @ship_seconds += extra_ships * seconds
}

// `too_costly` is for when only the average fails, and has it in tenths of a ship.
pub type Verdict = met | too_costly(tenths: Int) | not_met

// `risk_change` is a percentage, and `days` are those that it was measured over.
pub fn Verdict.of(risk_change: Int, extra_ships: Int, days: [ShipTime]) -> Verdict {
  spec time = days.sum(day => day.seconds)
  spec used = days.sum(day => day.ship_seconds)
  claim (result is :not_met) == (risk_change > -75 or extra_ships > 2)
  claim if time > 0 and result is not :not_met { (result is :met) == (used <= 2 * time) }

  // The average is rounded up, so one that fails never reads as 2.0.
  claim if result is :too_costly(tenths) {
    tenths > 20 and (tenths - 1) * time < 10 * used <= tenths * time
  }

  if risk_change > -75 or extra_ships > most_extra_ships { return :not_met }
  seconds = days.sum(day => day.seconds)
  if seconds == 0 { return :met }
  tenths = (10 * days.sum(day => day.ship_seconds)).ceil_div(seconds)
  if tenths > 10 * most_extra_ships { :too_costly(tenths) } else { :met }
}
