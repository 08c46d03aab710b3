import ../helpers/samples { banded, eastward }

expect Point { x: 0, y: 0 }.miles_to(Point { x: 30, y: 40 }) == 50
expect Point { x: 1, y: 1 }.miles_to(Point { x: 0, y: 0 }) == 2

test "a stretch that touches a zone has its limit, and the others are open" {
  course = Course.survey(eastward(10), banded(4, 6, :slow))
  expect course.stretches.map(stretch => stretch.limit.knots)
    == [22, 22, 22, 10, 10, 10, 22, 22, 22, 22]
  expect course.mileage == Mileage { open: 224, slow: 96 }
  expect course.points() == eastward(10)
}

test "a stretch that only cuts the corner of a zone still slows down" {
  var chart = Chart.blank()
  chart.limits[Point { x: 40, y: 10 }.cell()] = :gentle
  course = Course.survey([Point { x: 28, y: 20 }, Point { x: 44, y: 36 }], chart)
  expect course.stretches[0].limit == :gentle
}

test "only a stretch with both ends in a lane counts as lane miles" {
  var chart = Chart.blank()
  for point in eastward(3) { chart.is_lane[point.cell()] = true }
  expect Course.survey(eastward(10), chart).lane_miles == 96
}

test "twice the speed burns four times the fuel over the same water" {
  expect Mileage { open: 100 }.fuel_kilograms(360) == 6000
  expect Mileage { open: 100 }.fuel_kilograms(180) == 24_000
  expect Mileage { open: 100, slow: 100 }.fuel_kilograms(180) == 30_000
}

test "time that's lost in a zone is made up outside it" {
  expect Mileage { open: 300 }.pace_for(20 * hour) == 240
  expect Mileage { open: 200, slow: 100 }.pace_for(20 * hour) == 180
  expect Mileage { open: 100, slow: 200 }.pace_for(20 * hour) == fastest_pace
  expect Mileage { open: 10 }.pace_for(20 * hour) == slowest_pace
}
