// What a navigator proposes for each leg of a round trip, and the routes that can be made of it.
// Nothing here has to be trusted, since every track is measured against the chart before it's used.
import ./chart { Chart, Point }
import ./course { Course }
import ./timetable { Leg, Route, Way }

pub data Track { way: Way, points: List<Point> } where points.size >= 2

// `load` and `stay` are as for a Leg.
pub data Passage { tracks: List<Track>, load: Size, stay: Size } where tracks.size >= 1

pub spec fn all_heed(legs: [Leg], chart: Chart) -> Bool {
  every leg in legs { leg.course.heeds(chart) }
}

// The leg is this passage, sailed by one of its tracks.
pub spec fn Passage.is_sailed_by(self, track: Int, leg: Leg, chart: Chart) -> Bool {
  0 <= track < @tracks.size
    and leg.course.measures(@tracks[track].points, chart)
    and leg.way == @tracks[track].way
    and leg.load == @load
    and leg.stay == @stay
}

// A mix has a track for each passage, by its place in the passage's list.
pub spec fn is_mix(mix: [Size], passages: [Passage]) -> Bool {
  mix.size == passages.size and every i, passage in passages { mix[i] < passage.tracks.size }
}

pub spec fn follows_mix(legs: [Leg], mix: [Size], passages: [Passage], chart: Chart) -> Bool {
  legs.size == passages.size
    and mix.size == passages.size
    and every i, passage in passages { passage.is_sailed_by(mix[i], legs[i], chart) }
}

// No mix of the tracks is left out.
pub spec fn has_every_mix(routes: [Route], passages: [Passage], chart: Chart) -> Bool {
  every mix: List<Size> {
    if is_mix(mix, passages) {
      any route in routes { follows_mix(route, mix, passages, chart) }
    }
  }
}

// The route makes every passage in order, each by a track that was proposed for it.
pub spec fn was_proposed(legs: [Leg], passages: [Passage], chart: Chart) -> Bool {
  legs.size == passages.size and every i, passage in passages {
    any track in 0..passage.tracks.size { passage.is_sailed_by(track, legs[i], chart) }
  }
}

fn Passage.legs(self, chart: Chart) -> List<Leg> {
  claim all_heed(result, chart) and result.size == @tracks.size
  claim every track, leg in result { @is_sailed_by(track, leg, chart) }

  @tracks.map(track => Leg {
    course: Frozen.of(Course.survey(track.points, chart)),
    way: track.way,
    load: @load,
    stay: @stay,
  })
}

// Each of the routes, followed by each of the legs.
fn extended(routes: [Route], legs: [Leg]) -> List<Route> {
  claim every route in routes {
    every leg in legs {
      any longer in result { identical(longer[..], route + [leg]) }
    }
  }

  claim every longer in result {
    any route in routes {
      any leg in legs { identical(longer[..], route + [leg]) }
    }
  }

  routes.flat_map(route => legs.map(leg => Route(route + [leg])))
}

// Every way to pick one track for each leg. The first is made of each leg's first track.
pub fn routes(passages: [Passage], chart: Chart) -> List<Route> {
  require passages.size >= 1
  claim every route in result {
    all_heed(route, chart) and was_proposed(route, passages, chart)
  }

  claim has_every_mix(result, passages, chart)

  var routes: List<Route> = passages[0].legs(chart).map(leg => [leg])
  for next in 1..passages.size {
    invariant has_every_mix(routes, passages[..next], chart)

    choices = passages[next].legs(chart)
    longer = extended(routes, choices)
    prove every mix: List<Size> {
      if is_mix(mix, passages[..next + 1]) {
        any route in longer { follows_mix(route, mix, passages[..next + 1], chart) }
      }
    } by {
      prove is_mix(mix[..next], passages[..next])
      prove every route in routes {
        if follows_mix(route, mix[..next], passages[..next], chart) {
          follows_mix(route + [choices[mix[next]]], mix, passages[..next + 1], chart)
        }
      }
    }

    routes = longer
  }

  routes
}
