import ../helpers/samples { banded, eastward }
import ./clock { hour }

// 320 miles, leaving at the tenth hour.
fn crossing(hours: Int) -> Voyage {
  Voyage(Frozen.of(Course.survey(eastward(10), Chart.blank())), 10 * hour, (10 + hours) * hour)
}

test "a ship waits, sails evenly, and stops at the end" {
  voyage = crossing(20)
  expect [0, 10, 15, 29, 99].map(time => voyage.fix(time * hour).at.x) == [0, 0, 80, 304, 320]
  expect voyage.cruising == 225 and voyage.arrives() == 30 * hour
}

test "a zone that appears ahead slows the ship there, and speeds it up elsewhere" {
  voyage = crossing(20).resurveyed(banded(9, 10, :slow), 15 * hour, 30 * hour)
  expect voyage.fix(15 * hour) == Fix { at: Point { x: 80, y: 100 }, pace: 175 }
  expect voyage.fix(29 * hour).pace == 360
  expect 29 * hour < voyage.arrives() <= 30 * hour
}

test "a ship arrives late rather than speed through a zone" {
  voyage = crossing(20).resurveyed(banded(0, 20, :slow), 15 * hour, 30 * hour)
  expect voyage.fix(15 * hour).pace == 360
  expect voyage.arrives() == 39 * hour
}
