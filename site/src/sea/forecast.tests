import shading { vec2 }
import ../helpers/worlds { opened }
import ../rules/chart { cell_count }
import ../rules/clock { day, hour }
import ../ui/summary { Summary, words_for }
import ./calendar { opening }
import ./geography { middle_of }
import ./marks { Stroke }
import ./whales { middle_of_herd }

test "Summer 1–2's outlines have the herds' middles, and are next year's once it has passed" {
  outlines = forecast(:summer_1_2, opening)
  middles = [vec2(674, 783), vec2(1717, 633), vec2(2355, 968), vec2(3108, 747)]
  expect outlines.map(outline => outline.species) == [:gray, :humpback, :blue, :right]
  expect forecast(:summer_1_2, opening + 1008 * hour - 1) == outlines

  next_years = forecast(:summer_1_2, opening + 1008 * hour)
  expect next_years == forecast(:summer_1_2, opening + 4704 * hour)
  for i, outline in outlines {
    expect outline.distance(middles[i]) < 0
    expect (next_years[i].middle() - outline.middle()).length() > 10
  }
}

// A whale's way depends on the clock's steps. These are an hour, and a frame at each of its speeds.
test "for two years, each herd spends 80% of its time in an outline of 5% of the chart at most" {
  set_time_limit(4m)
  step = each(hour, 28 * 60, 7 * 60)
  var world = opened()
  for _ in 0..2 {
    // Each is made as far ahead as it can be, and the last one nearly a year ahead.
    forecasts = Fortnight.all.map(fortnight => forecast(fortnight, world.shipping.now))
    for _ in 0..12 {
      outlines = forecasts[Int(Fortnight.at(world.shipping.now))]
      var inside = List.filled(4, 0)
      for _ in 0..fortnight_seconds / step {
        world.advance(step)
        for whale in world.whales {
          herd = Int(whale.species)
          if outlines[herd].distance(whale.at) <= 0 { inside[herd] += 1 }
        }
      }

      for i, outline in outlines {
        expect inside[i] * 100 >= 80 * outline.species.count * (fortnight_seconds / step)
        covered = List.filled_by(cell_count, middle_of).filter(at => outline.distance(at) <= 0)
        expect covered.size * 100 <= 5 * cell_count
        expect covered.all(at => (at - outline.middle()).length() <= outline.extent())
      }
    }
  }
}

test "zones that follow the herds each fortnight meet the aim all year, with nothing touched" {
  set_time_limit(4m)
  var world = opened(), ahead = opened()
  for _ in 0..12 {
    today = Fortnight.at(ahead.shipping.now)
    var strokes = Species.all.map(species => {
      Stroke(:zone(:slow), middle_of_herd(ahead.whales, species), 170, period: :during(today))
    })

    for _ in 0..14 {
      ahead.advance(day)
      for i, edit stroke in strokes { stroke.extend(middle_of_herd(ahead.whales, Species.all[i])) }
    }

    for stroke in strokes { world.apply(stroke) }
  }

  for hours in 0..=24 * 168 {
    summary = Summary.of(world)
    expect summary.ships <= 20
    if hours >= 504 { expect words_for(summary.verdict).starts_with("Well done") }
    world.advance(hour)
  }
}
