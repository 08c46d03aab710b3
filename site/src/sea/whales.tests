import ./calendar { year_weeks }
import ./geography { offshore, soundings }

test "for three years, the herds go north in summer and south in winter, and never strand" {
  depths = soundings()
  year_hours = year_weeks * 168
  var whales = herds()
  for hour in 1..=3 * year_hours {
    years = F32(hour) / F32(year_hours)
    swim(edit whales, depths, years, 1)
    if hour % 24 != 0 { continue }
    for whale in whales {
      expect offshore(whale.at) > 0
      expect (whale.at - whale.species.ground(years)).length() < 650
    }

    for species in Species.all {
      if hour % year_hours == 0 { expect middle_of_herd(whales, species).y > 1600 }
      if hour % year_hours == year_hours / 2 { expect middle_of_herd(whales, species).y < 1000 }
    }
  }
}
