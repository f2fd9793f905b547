// The places of a wind farm, and the time that it takes to travel between them.
import ./timeline { Minutes }

// A route takes the same time in both directions.
pub data Route { from: Text, to: Text, minutes: Minutes }

// `routes` has an entry for every place, which holds the routes from it.
pub type Site { routes: Map<Text, Map<Text, Minutes>>, usual_minutes: Minutes }

pub type SiteError = unknown_place(Text) | circular_route(Text) | conflicting_routes(Text, Text)

// `places` lists every turbine and base, so that a misspelled name is refused, and doesn't get
// `usual_minutes`, which is the travel time between any two places that have no route.
pub fn Site.new(places: [Text], usual_minutes: Minutes, routes: [Route] = []) -> Site {
  var site = Site { routes: Map.of(places, place => (place, Map<Text, Minutes>())), usual_minutes }
  for route in routes {
    if route.from == route.to { fail SiteError.circular_route(route.from) }
    site.add_one_way(route.from, route.to, route.minutes)
    site.add_one_way(route.to, route.from, route.minutes)
  }

  site
}

fn Site.add_one_way(edit self, from: Str, to: Str, minutes: Minutes) {
  edit onward = @routes.get(from) else fail SiteError.unknown_place(from)
  if onward.get(to) is some(known) and known != minutes {
    fail SiteError.conflicting_routes(from, to)
  }

  onward[to] = minutes
}

pub fn Site.has(self, place: Str) -> Bool { @routes.has(place) }

pub fn Site.travel(self, from: Str, to: Str) -> Minutes {
  if from == to { return 0 }
  @routes.get(from)?.get(to) else @usual_minutes
}
