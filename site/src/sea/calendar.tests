import ../rules/fortnight { Fortnight, until_changeover }

test "the page opens on the first second of Spring 3–4" {
  expect Fortnight.at(opening).label() == "Spring 3–4"
  expect Fortnight.at(opening - 1).label() == "Spring 1–2"
  expect (until_changeover(opening - 1), until_changeover(opening)) == (1, 336 * hour)
}

test "each fortnight is named for the dates that it has, in any year" {
  for fortnight in Fortnight.all {
    for year in [0, 1, 1000] {
      begins = fortnight.begins(opening + year * year_weeks * week)
      (season, first) = (fortnight.season, fortnight.first_week)
      expect date_at(begins) == "{season}, week {first}, Monday" and begins % day == 0
      expect date_at(begins + 2 * week - 1) == "{season}, week {first + 1}, Sunday"
    }
  }
}

test "a fortnight means this time until its last second is over, and then next year's" {
  hours = [0, 672 * hour, 1008 * hour - 1, 1008 * hour].map(
    since => (Fortnight.summer_1_2.begins(opening + since) - opening) / hour
  )
  expect hours == [672, 672, 672, 4704]
}
