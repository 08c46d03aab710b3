// A service's choice among the routes that it compares, and of how many ships to run.
import ./timetable { Route, Timetable, Weeks, fits }

// What a round trip costs, or none if it can't meet its port times in that many weeks.
fn price(route: Route, weeks: Weeks) -> Int? {
  Timetable.of(route, weeks).map(timetable => timetable.cost())
}

// `wanted_weeks` is how long a round trip is meant to take, and it never takes less.
// `prices` has an entry for each route.
pub type Plan {
  pub readonly routes: List<Route>,
  pub readonly wanted_weeks: Weeks,
  pub readonly prices: List<Int?>,
  pub readonly chosen: Size,
  pub readonly timetable: Timetable,
}
  claim @chosen < @routes.size and @timetable.route == @routes[@chosen]
  claim @prices.size == @routes.size
  claim every i, route in @routes { @prices[i] == price(route, @timetable.weeks) }
  // No route that meets its port times is cheaper than the one that's taken.
  claim every route in @routes {
    if Timetable.of(route, @timetable.weeks) is some(other) { @timetable.cost() <= other.cost() }
  }
  // A week, and so a ship, is added only if no route would fit without it.
  claim @timetable.weeks >= @wanted_weeks
  claim @timetable.weeks == @wanted_weeks
    or every route in @routes { not fits(route, @timetable.weeks - 1) }

pub fn Plan.choose(routes: List<Route>, wanted_weeks: Weeks) -> Plan {
  require routes.size >= 1
  claim result.routes == routes and result.wanted_weeks == wanted_weeks

  weeks = weeks_needed(routes, wanted_weeks)
  prices = routes.map(route => price(route, weeks))

  // These two steps show that neither panic can happen.
  prove any price in prices { price is not none }
  chosen = place_of_cheapest(prices) else panic("the quickest route fits")

  // The route that has the least price has a price.
  prove fits(routes[chosen], weeks)
  timetable = Timetable.of(routes[chosen], weeks) else panic("a route with a price fits")
  Plan { routes, wanted_weeks, prices, chosen, timetable }
}

fn weeks_needed(routes: [Route], wanted_weeks: Weeks) -> Weeks {
  claim result >= wanted_weeks and any route in routes { fits(route, result) }
  claim result == wanted_weeks or every route in routes { not fits(route, result - 1) }

  var weeks = wanted_weeks
  while not routes.any(route => fits(route, weeks)) { weeks += 1 }
  weeks
}

// In a tie the earlier route wins, so a service doesn't leave its direct course for nothing.
fn place_of_cheapest(prices: [Int?]) -> Size? {
  claim (result is none) == prices.all(price => price is none)
  claim if result is some(place) {
    place < prices.size and prices[place] is some(least) and every other in prices {
      if other is some(price) { least <= price }
    }
  }

  least = try prices.filter_map(price => price).min()
  prices.find(least)
}
