// The figures for the whole ocean, each set against a sea with no zones or lanes.
import ../rules/aim { Verdict }
import ../rules/clock { day }
import ../rules/fortnight { Fortnight }
import ../rules/shipping { Needs }
import ../sea/calendar { date_at }
import ../sea/risk { Tally, total }
import ../sea/world { World }

// The changes are percentages. `weeks` has the risk for each week, from the oldest.
pub data Summary {
  date: Text,
  today: Fortnight,
  risk_change: Int,
  fuel_change: Int,
  ships: Int,
  extra_ships: Int,
  verdict: Verdict,
  weeks: List<Tally>,
}

pub fn Summary.of(world: World) -> Summary {
  needs = world.shipping.needs()
  risk_change = world.risk.percent_change()
  extra_ships = needs.ships - world.unguarded.ship_count()

  // The tallies run up to today, so the first week may have lost some of its days.
  days = world.risk.days
  days_this_week = world.shipping.now / day % 7 + 1
  Summary {
    date: date_at(world.shipping.now),
    today: Fortnight.at(world.shipping.now),
    risk_change,
    fuel_change: fuel_change(needs, world),
    ships: needs.ships,
    extra_ships,
    verdict: Verdict.of(risk_change, extra_ships, world.risk.recent_ship_times()),
    weeks: days[(days.size - days_this_week) % 7..].chunks(7).map(week => total(week)),
  }
}

fn fuel_change(needs: Needs, world: World) -> Int {
  fuel = F64(needs.fuel_tonnes) / F64(world.unguarded.needs().fuel_tonnes)
  ((fuel - 1) * 100).round().to_int_clamped()
}

pub fn estimate_for(fortnight: Fortnight, world: World) -> Text {
  needs = world.needs_in(fortnight)
  fuel = signed_percent(fuel_change(needs, world))
  "{fortnight.label()} would take {needs.ships} ships, with fuel at {fuel}."
}

pub fn Summary.meets_aim(self) -> Bool { @verdict is :met }

pub fn words_for(verdict: Verdict) -> Text {
  match verdict {
    :met => "Well done. Now keep it up as the herds move on."
    :too_costly(tenths) => {
      average = "{tenths / 10}.{tenths % 10}"
      "The risk is down, but it took {average} more ships on average over these three weeks."
    }
    :not_met => "Can you cut the risk by 75%, and add two ships at most?"
  }
}

pub fn signed_percent(percent: Int) -> Text {
  if percent > 0 { "+{percent}%" } else if percent < 0 { "−{-percent}%" } else { "0%" }
}
