import shading { vec2 }
import ../helpers/samples { banded, eastward }
import ../rules/chart { Chart }
import ../rules/clock { hour }
import ../rules/passage { Passage, Track }
import ./geography { cell_at }

// One ship leaves at once along y = 100, and makes 16.7 knots unless the chart slows it.
fn shuttle(chart: Chart) -> Shipping {
  var shipping = Shipping(chart)
  passages = [eastward(75), eastward(75).reversed()].map(points => Passage {
    tracks: [Track { way: :direct, points }],
    load: 100,
    stay: 24,
  })

  shipping.add_service(passages, 2, 0)
  shipping
}

fn risk_after(hours: Int, chart: Chart, whale_at: Vec2) -> Risk {
  whales = [Whale { species: :blue, quirk: 0, at: whale_at, heading: 0 }]
  var risk = Risk(), shipping = shuttle(chart), unguarded = shuttle(Chart.blank())
  for _ in 0..hours {
    shipping.advance(hour)
    unguarded.advance(hour)
    risk.record(shipping, unguarded, whales, hour)
  }

  risk
}

test "a fast ship stains the water where it passes a whale, and nowhere else" {
  risk = risk_after(32, Chart.blank(), vec2(500, 110))
  expect risk.stains[cell_at(vec2(500, 100))] > 30
  expect risk.stains[cell_at(vec2(250, 100))] == 0 and risk.stains[cell_at(vec2(500, 250))] == 0
  expect risk.alarms.size == 1 and risk.percent_change() == 0
}

test "a stain lasts for days after the ship has gone, and slowly fades" {
  cell = cell_at(vec2(500, 100))
  (fresh, older) =
    (risk_after(47, Chart.blank(), vec2(500, 110)), risk_after(160, Chart.blank(), vec2(500, 110)))
  expect fresh.stains[cell] * 0.85 < older.stains[cell] < fresh.stains[cell] * 0.9
}

test "a ship at ten knots leaves no stain, and takes away all of the risk" {
  risk = risk_after(100, banded(10, 22, :slow), vec2(500, 110))
  expect risk.stains.all(stain => stain == 0) and risk.percent_change() == -100
}

test "a zone in the wrong place adds to the risk, since the ship hurries past the whale" {
  expect risk_after(100, banded(30, 42, :slow), vec2(500, 110)).percent_change() > 20
}

test "a whale that's far from any ship is at no risk" {
  expect total(risk_after(100, Chart.blank(), vec2(500, 400)).days) == Tally {}
}
