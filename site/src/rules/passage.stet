// What a navigator proposes for each leg of a round trip, and the routes that can be made of it.
// Nothing here has to be trusted, since every track is measured against the chart before it's used.
import ./chart { Chart, Point }
import ./course { Course }
import ./timetable { Leg, Route, Way }

pub data Track { way: Way, points: List<Point> } where points.size >= 2

// `load` and `stay` are as for a Leg.
pub data Passage { tracks: List<Track>, load: Size, stay: Size } where tracks.size >= 1

pub spec fn all_heed(legs: [Leg], chart: Chart) -> Bool {
  every leg in legs { leg.course.heeds(chart) }
}

fn Passage.legs(self, chart: Chart) -> List<Leg> {
  claim all_heed(result, chart) and result.size == @tracks.size

  @tracks.map(track => Leg {
    course: Frozen.of(Course.survey(track.points, chart)),
    way: track.way,
    load: @load,
    stay: @stay,
  })
}

// Every way to pick one track for each leg. The first is made of each leg's first track.
pub fn routes(passages: [Passage], chart: Chart) -> List<Route> {
  require passages.size >= 1
  claim every route in result { all_heed(route, chart) }

  var routes: List<Route> = passages[0].legs(chart).map(leg => [leg])
  for passage in passages[1..] {
    choices = passage.legs(chart)
    routes = routes.flat_map(route => choices.map(leg => Route(route + [leg])))
  }

  routes
}
