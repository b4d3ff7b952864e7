import ../rules/village { Route, chapel, mill, ring_village, school, shore }

fn along(village: Village, routes: [Int], start: Int) -> List<Link> {
  var way = List<Link>(), from = start
  for id in routes {
    route = village.route(id)
    to = if route.from == from { route.to } else { route.from }
    way.push(Link { route: id, from, to, minutes: 1, closes: 9 })
    from = to
  }

  way
}

test "a shelter is named with each place on the way to it" {
  village = ring_village()
  way = along(village, [11, 13, 15], shore)
  expect place_via(village, school, way) == "School via Mill and Chapel"
  expect place_via(village, school, way[1..]) == "School via Chapel"
  expect place_via(village, school, way[2..]) == "School"
}

test "a way names its route only where the vehicle has a choice of two" {
  var village = ring_village()
  village.routes += [
    Route { id: 16, kind: :bridge, from: mill, to: shore, limit: 70 },
    Route { id: 17, kind: :crossing, from: mill, to: chapel, limit: 50 },
    Route { id: 18, kind: :bridge, from: chapel, to: school, limit: 70 },
  ]
  expect place_via(village, school, along(village, [11, 13, 18], shore))
    == "School via Mill and Chapel (by the Shore–Mill road and the Chapel–School bridge)"
  expect place_via(village, mill, along(village, [16], shore)) == "Mill (by the Mill–Shore bridge)"
  expect place_via(village, chapel, along(village, [17], mill)) == "Chapel"
}
