import ../helpers/samples { banded, leg }
import ./chart { Chart }

// Two weeks leave 288 hours at sea, and these two legs could be sailed in 219.
fn through(zone: Chart) -> Route { [leg(75, zone), leg(75)] }

fn around(cells: Int) -> Route { [leg(cells, way: :detour), leg(75)] }

test "a short detour is cheaper than making up the time, and a long one isn't" {
  zone = banded(10, 30, :slow)
  expect Plan.choose([through(zone), around(77)], 2).chosen == 1
  expect Plan.choose([through(zone), around(90)], 2).chosen == 0
}

test "a route that can't meet its port times isn't taken, and has no price" {
  plan = Plan.choose([through(banded(0, 75, :slow)), around(110)], 2)
  expect plan.chosen == 1 and plan.timetable.weeks == 2
  expect plan.prices[0] is none
}

test "a week is added when no route fits, and the ships then ease off" {
  plan = Plan.choose([through(banded(0, 75, :slow))], 2)
  expect plan.timetable.weeks == 3
  expect plan.timetable.pace(1) > 300
}

test "a service that would fit in fewer weeks keeps its usual number" {
  expect Plan.choose([around(5)], 3).timetable.weeks == 3
}

test "the earlier of two equal routes is taken" {
  expect Plan.choose([around(90), around(80), around(80)], 2).chosen == 1
}
