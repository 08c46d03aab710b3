test "there's land to the west, to the east and in the middle, and sea between" {
  expect [vec2(50, 1200), vec2(3550, 1200), vec2(1780, 1210)].all(at => offshore(at) < 0)
  expect [vec2(1000, 1200), vec2(2600, 1400)].all(at => offshore(at) > 200)
}

expect point_at(vec2(-50, 99_999)) == Point { x: 0, y: chart.height - 1 }
