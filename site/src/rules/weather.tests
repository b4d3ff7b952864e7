import ./geometry { Spot, line }
import ./storm { Keyframe, keyframe, storm_of }

// The eye comes from the east at one unit a minute, and its wind is 50 km/h at 100 units out.
fn approaching(variation: Variation) -> Weather {
  Weather(storm_of([keyframe(0, 900, 300), keyframe(480, 420, 300)]), variation)
}

const coast = line(600.0, 0.0, 600.0, 600.0)

test "a route closes in the minute in which the wind reaches its limit" {
  weather = approaching(Variation {})

  // The eye is 100 units from the coast as minute 199 ends.
  expect weather.closing_minute(coast, 50) == 199
  expect [198, 199, 299].map(minute => weather.wind_on(coast, minute)) == [49, 50, 100]
  expect weather.closing_minute(coast, 101) == clock.length
}

test "an earlier storm and a wider one each close it sooner" {
  expect approaching(Variation { earlier: 60 }).closing_minute(coast, 50) == 139
  expect approaching(Variation { wider: 50 }).closing_minute(coast, 50) == 149
  expect approaching(Variation { earlier: 60, wider: 50 }).closing_minute(coast, 50) == 89
}

test "a storm that passes before the drill starts leaves the route closed" {
  passing = storm_of([keyframe(0, 600, 300), keyframe(30, 0, 300)])
  weather = Weather(passing, Variation { earlier: 60 })
  expect weather.wind_on(coast, 0) == 0 and weather.closing_minute(coast, 50) == 0
}

test "a storm that's strengthening counts as strong as it gets in each minute" {
  building = storm_of([keyframe(0, 600, 300, peak: 10), keyframe(100, 600, 300, peak: 110)])
  expect Weather(building, Variation {}).closing_minute(coast, 50) == 39
}

test "a storm can't jump over a route between two minutes" {
  jumping = storm_of([keyframe(10, 1000, 300, radius: 40), keyframe(11, 0, 300, radius: 40)])
  expect Weather(jumping, Variation {}).closing_minute(coast, 90) == 10
}

test "the wind at the eye is the full peak, however much wider the storm is" {
  overhead = storm_of([keyframe(0, 600, 300, radius: 58, peak: 121)])
  for wider in 0..=most_wider {
    expect Weather(overhead, Variation { wider }).wind_on(coast, 0) == 121
  }
}

test "a worse storm never keeps a route open for longer" (
  first: Keyframe,
  others: List<Keyframe>,
  from: Spot,
  to: Spot,
  limit: Wind,
  variation: Variation,
) {
  drawn = storm_of([first] + others)
  route = Line { from: from.point(), to: to.point() }
  expect Weather(drawn, variation).closing_minute(route, limit)
    <= Weather(drawn, Variation {}).closing_minute(route, limit)
}
