test "with no zones, each line runs its usual fleet at between 15 and 21 knots" {
  world = World()
  for i, service in world.shipping.services {
    timetable = service.plan.timetable
    expect service.fleet.size == Line.all[i].usual_weeks
    for leg in 0..timetable.route.size { expect 3600 / 21 < timetable.pace(leg) < 3600 / 15 }
  }
}

test "each ship is seen where the rules have it" {
  var world = World()
  for _ in 0..30 {
    world.advance(7 * hour + 13)
    expect world.traffic.vessels.size == 18
    for vessel in world.traffic.vessels {
      ship = world.shipping.services[Int(vessel.line)].fleet[vessel.id]
      expect (geography.place_of(ship.voyage.fix(world.shipping.now).at) - vessel.at).length() < 2
    }
  }
}
