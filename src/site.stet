// The places of a wind farm, and the time that it takes to travel between them.
import ./timeline { Minutes }

// A route takes the same time in both directions.
pub data Route { from: Text, to: Text, minutes: Minutes }

// `routes` has an entry for every place, which holds the routes from it.
pub type Site { routes: Map<Text, Map<Text, Minutes>>, usual_minutes: Minutes }

pub type SiteError = unknown_place(Text) | circular_route(Text) | conflicting_routes(Text, Text)

spec fn Route.joins(self, a: Str, b: Str) -> Bool {
  (@from == a and @to == b) or (@from == b and @to == a)
}

// Each route joins two different places, and no other gives that trip another time.
spec fn are_consistent(routes: [Route], places: [Text]) -> Bool {
  every route in routes {
    route.from != route.to
      and places.has(route.from)
      and places.has(route.to)
      and every other in routes {
        if other.joins(route.from, route.to) { other.minutes == route.minutes }
      }
  }
}

// `places` lists every turbine and base, so that a misspelled name is refused, and doesn't get
// `usual_minutes`, which is the travel time between any two places that have no route.
pub fn Site.new(places: [Text], usual_minutes: Minutes, routes: [Route] = []) -> Site
    fails SiteError {
  claim succeeds == are_consistent(routes, places)
  claim if succeeds {
    every place: Text { result.has(place) == places.has(place) }
  }

  // A trip takes its route's time in either direction, or else the usual time.
  claim if succeeds {
    every route in routes {
      result.travel(route.from, route.to) == route.minutes
        and result.travel(route.to, route.from) == route.minutes
    }
  }

  claim if succeeds {
    every from: Text {
      every to: Text {
        if not (any route in routes { route.joins(from, to) }) {
          result.travel(from, to) == if from == to { 0 } else { usual_minutes }
        }
      }
    }
  }

  var site = Site { routes: Map.of(places, place => (place, Map<Text, Minutes>())), usual_minutes }
  for done, route in routes {
    invariant every place: Text { site.has(place) == places.has(place) }
    invariant are_consistent(routes[..done], places)
    invariant every added in routes[..done] {
      site.listed(added.from, added.to) == added.minutes
        and site.listed(added.to, added.from) == added.minutes
    }

    invariant every from: Text {
      every to: Text {
        if site.listed(from, to) is not none {
          any added in routes[..done] { added.joins(from, to) }
        }
      }
    }

    if route.from == route.to { fail SiteError.circular_route(route.from) }
    site.add_one_way(route.from, route.to, route.minutes)
    site.add_one_way(route.to, route.from, route.minutes)
  }

  site
}

fn Site.add_one_way(edit self, from: Str, to: Str, minutes: Minutes) {
  claim succeeds == ((old self).has(from) and ((old self).listed(from, to) else minutes) == minutes)
  claim @usual_minutes == old @usual_minutes
  claim every place: Text { @has(place) == (old self).has(place) }
  claim if succeeds {
    every a: Text {
      every b: Text {
        @listed(a, b) == if a == from and b == to { minutes } else { (old self).listed(a, b) }
      }
    }
  }

  edit onward = @routes.get(from) else fail SiteError.unknown_place(from)
  if onward.get(to) is some(known) and known != minutes {
    fail SiteError.conflicting_routes(from, to)
  }

  onward[to] = minutes
}

pub fn Site.has(self, place: Str) -> Bool { @routes.has(place) }

pub fn Site.travel(self, from: Str, to: Str) -> Minutes {
  if from == to { return 0 }
  @listed(from, to) else @usual_minutes
}

// Returns the time of the route between two places, if there is one.
fn Site.listed(self, from: Str, to: Str) -> Minutes? { @routes.get(from)?.get(to) }
