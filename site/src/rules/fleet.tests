import ../helpers/samples { leg }
import ./ship { Duty }

// Each leg takes 144 hours at a pace of 216, or 109⅓ flat out at 164, and then there's a day in
// port.
fn shuttle() -> Timetable { Timetable.of([leg(75), leg(75)], 2) else panic("it fits") }

// Two ships sailed at hours 0 and 168, so their turns are at 336 and 504. They're ready to begin a
// leg at these hours.
fn judged(first_ready: Int, second_ready: Int, on_leg: Size = 1) -> List<Ship> {
  var fleet = [
    Ship(0, 0, on_leg, first_ready * hour, shuttle()),
    Ship(1, week, on_leg, second_ready * hour, shuttle()),
  ].list()

  ease_off(edit fleet, Sailings(0), shuttle())
  fleet
}

fn paces(fleet: [Ship]) -> List<Int> { fleet.map(ship => ship.voyage.cruising) }

test "a ship races while it can be within two days of its turn, and eases off when it can't" {
  expect paces(judged(250, 336)) == [164, 216]
  expect paces(judged(251, 336)) == [216, 216]
}

test "a ship that has lost its turn races for a sailing that would be late without it" {
  expect paces(judged(336, 375)) == [216, 164]
  expect paces(judged(337, 375)) == [164, 164]
  expect paces(judged(380, 385)) == [164, 164]
}

test "it doesn't race for a sailing that another ship will take on time, or as soon as it could" {
  expect paces(judged(337, 336)) == [216, 216]
  expect paces(judged(380, 375)) == [216, 164]
}

test "when either of two that have lost their turns could make a sailing, only the first races" {
  expect paces(judged(510, 510)) == [164, 216]
}

test "it stops racing at the first port from which it no longer has to" {
  ship = judged(175, 300, on_leg: 0)[0]
  expect ship.duty == Duty.out_of_turn(504 * hour)
  expect paces([ship, ship.on_next_leg(shuttle())]) == [164, 216]
}
