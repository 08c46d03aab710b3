// Three weeks that begin with so many days of three extra ships, and then have one.
fn three_ships_for(days: Int) -> List<ShipTime> {
  List.filled_by(21, day => ShipTime {
    seconds: 86_400,
    ship_seconds: if day < days { 3 * 86_400 } else { 86_400 },
  })
}

test "three extra ships are allowed for a third of the time, and not for two thirds" {
  expect Verdict.of(-80, 1, three_ships_for(7)) == :met
  expect Verdict.of(-80, 1, three_ships_for(14)) == :too_costly(24)
}

test "each limit may be reached, but not passed" {
  expect Verdict.of(-75, 2, [ShipTime { seconds: 1000, ship_seconds: 2000 }]) == :met
  expect Verdict.of(-75, 2, [ShipTime { seconds: 1000, ship_seconds: 2001 }]) == :too_costly(21)
  expect Verdict.of(-74, 2, three_ships_for(each(0, 21))) == :not_met
  expect Verdict.of(-75, 3, three_ships_for(each(0, 21))) == :not_met
}
