const places: List<Text> = ["quay", "T1", "T2"]

test "a route holds both ways, and other trips take the usual time" {
  site = Site.new(places, 15, [Route { from: "quay", to: "T1", minutes: 40 }])
  expect site.travel("quay", "T1") == 40 and site.travel("T1", "quay") == 40
  expect site.travel("T1", "T2") == 15 and site.travel("T2", "quay") == 15
  expect site.travel("T1", "T1") == 0
}

test "a route has to join two known places" {
  expect Site.new(places, 15, [Route { from: "T1", to: "t2", minutes: 5 }]) fails :unknown_place(
    "t2"
  )
  expect Site.new(places, 15, [Route { from: "t1", to: "T2", minutes: 5 }]) fails :unknown_place(
    "t1"
  )
  expect Site.new(places, 15, [Route { from: "T1", to: "T1", minutes: 5 }]) fails :circular_route(
    "T1"
  )
}

test "a route may be listed twice only with the same time" {
  there = Route { from: "T1", to: "T2", minutes: 5 }
  back = Route { from: "T2", to: "T1", minutes: 5 }
  expect Site.new(places, 15, [there, back]).travel("T1", "T2") == 5
  expect Site.new(places, 15, [there, Route { ..back, minutes: 6 }]) fails :conflicting_routes(
    "T2",
    "T1",
  )
}
