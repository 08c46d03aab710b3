import ../helpers/haste { expect_no_needless_haste }
import ../helpers/samples { eastward }
import ./clock { hour }
import ./passage { Track }

type LaterLeg = Int where 1 <= it <= 3
data Delay { leg: LaterLeg, hours: u8 }

// Zones seldom bring a service's ships close together, which is when they vie for a sailing.
test "however its ships are bunched, none hurries for nothing, and no sailing suffers" (
  delays: [Delay; 3],
) {
  passages = List.filled(4, Passage {
    tracks: [Track { way: :direct, points: eastward(45) }],
    load: 100,
    stay: 24,
  })

  var service = Service(passages, 3, 0, Chart.blank())
  now = 3 * week
  for i, delay in delays {
    ready = now + Int(delay.hours) * hour
    service.fleet[i] = Ship(i, i * week, delay.leg, ready, service.plan.timetable)
  }

  service.replan(passages, 3, Chart.blank(), now)
  expect_no_needless_haste(service, now)
}
