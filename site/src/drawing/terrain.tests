import ../rules/example

test "every place of the example is on dry land, and every crossing is on water" {
  village = example.san_isidro().village
  relief = relief_of(village)
  expect village.places.all(place => relief.height_at(place.spot.point()) > 0.0)
  for route in village.routes {
    is_wet = relief.height_at(village.line_of(route).point_at(0.5)) < 0.0
    expect is_wet == (route.kind != :road)
  }
}
