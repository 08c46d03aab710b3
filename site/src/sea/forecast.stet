// Where each herd is expected over a fortnight.
import shading { Vec2 }
import ../rules/clock { Time }
import ../rules/fortnight { Fortnight, fortnight_seconds }
import ./calendar { years_at }
import ./curves { distance_to_segment }
import ./whales { Species }

// Whales stray from the middle of their ground. An outline has to take in at least 80% of their
// time, and cover at most 5% of the chart. This many miles does both.
const reach: F32 = 200
const stages = 8

// All that's within reach of `track`, which is the way that the herd's ground will go.
pub type Outline { pub readonly species: Species, track: [Vec2; stages + 1] }

// It's for this time if the fortnight is today's, or else for the next time that it comes.
pub fn forecast(fortnight: Fortnight, now: Time) -> List<Outline> {
  begins = fortnight.begins(now)
  Species.all.map(species => {
    var track = [Vec2.zero(); stages + 1]
    for i, edit at in track {
      at = species.ground(years_at(begins + i * fortnight_seconds / stages))
    }

    Outline { species, track }
  })
}

// The miles to its edge, which are negative inside it.
pub fn Outline.distance(self, at: Vec2) -> F32 {
  var nearest: F32 = 9999
  for i in 0..stages {
    nearest = min(nearest, distance_to_segment(at, @track[i], @track[i + 1]))
  }

  nearest - reach
}

pub fn Outline.middle(self) -> Vec2 { @track[stages / 2] }

// None of it is further than this from its middle.
pub fn Outline.extent(self) -> F32 {
  reach + (@track.map(at => (at - @middle()).length()).max() else panic("a track has places"))
}
