import random
import ./geometry { Point, Spot, line, points_on }
import ./storm { Keyframe, keyframe, storm_of }

// The eye comes from the east at one unit a minute, and its wind is 50 km/h at 100 units out.
fn approaching(variation: Variation) -> Weather {
  Weather(storm_of([keyframe(0, 900, 300), keyframe(480, 420, 300)]), variation)
}

const coast = line(600.0, 0.0, 600.0, 600.0)

test "a route closes in the minute in which the wind reaches its limit" {
  weather = approaching(Variation {})

  // The eye is 100 units from the coast as minute 199 ends.
  expect weather.closing_minute(coast, 50) == 199
  expect [198, 199, 299].map(minute => weather.wind_on(coast, minute)) == [49, 50, 100]
  expect weather.closing_minute(coast, 101) == clock.length
}

test "an earlier storm and a wider one each close it sooner" {
  expect approaching(Variation { earlier: 60 }).closing_minute(coast, 50) == 139
  expect approaching(Variation { wider: 50 }).closing_minute(coast, 50) == 149
  expect approaching(Variation { earlier: 60, wider: 50 }).closing_minute(coast, 50) == 89
}

test "a storm that passes before the drill starts leaves the route closed" {
  passing = storm_of([keyframe(0, 600, 300), keyframe(30, 0, 300)])
  weather = Weather(passing, Variation { earlier: 60 })
  expect weather.wind_on(coast, 0) == 0 and weather.closing_minute(coast, 50) == 0
}

test "a storm that's strengthening counts as strong as it gets in each minute" {
  building = storm_of([keyframe(0, 600, 300, peak: 10), keyframe(100, 600, 300, peak: 110)])
  expect Weather(building, Variation {}).closing_minute(coast, 50) == 39
}

test "so does one that's weakening, growing or shrinking" {
  // The coast is 100 units from the eye, and each storm changes within minute 0.
  changes = [
    (keyframe(0, 700, 300, peak: 120), keyframe(1, 700, 300, peak: 10)),
    (keyframe(0, 700, 300, radius: 40), keyframe(1, 700, 300, radius: 400)),
    (keyframe(0, 700, 300, radius: 500), keyframe(1, 700, 300, radius: 40)),
  ]
  winds =
    changes.map(((now, next)) => Weather(storm_of([now, next]), Variation {}).wind_on(coast, 0))
  expect winds == [60, 75, 80]
}

test "the storm that's drawn is as much earlier and wider as the one that's tried" {
  expect approaching(Variation { earlier: 60, wider: 50 }).shape_at(100)
    == Shape { eye: Point { x: 740.0, y: 300.0 }, radius: 300.0, peak: 100.0 }
}

// The README's storm at one instant, worked out afresh from keyframes that are in order.
fn plain_shape(keyframes: [Keyframe], variation: Variation, instant: F64) -> Shape {
  time = instant + F64(variation.earlier)
  last = keyframes.last_where(it => F64(it.minute) <= time) else keyframes[0]
  next = keyframes.first_where(it => F64(it.minute) > time) else last
  part = if next == last { 0.0 } else { (time - F64(last.minute)) / F64(next.minute - last.minute) }
  [x, y, radius, peak] = [
    (last.eye.x, next.eye.x),
    (last.eye.y, next.eye.y),
    (Int(last.radius), Int(next.radius)),
    (Int(last.peak), Int(next.peak)),
  ].map(((from, to)) => F64(from) * (1.0 - part) + F64(to) * part) else panic("four numbers")

  Shape { eye: Point { x, y }, radius: radius * (1.0 + F64(variation.wider) / 100.0), peak }
}

fn plain_wind(keyframes: [Keyframe], variation: Variation, point: Point, instant: F64) -> F64 {
  shape = plain_shape(keyframes, variation, instant)
  shape.peak * (1.0 - (point.x - shape.eye.x).hypot(point.y - shape.eye.y) / shape.radius)
}

// The strongest wind on a route in one minute, to well under 0.01 km/h. It tries 200 moments, and
// closes in on each that's windier than those beside it.
fn plain_strongest(keyframes: [Keyframe], variation: Variation, route: Line, minute: Int) -> F64 {
  var strongest = 0.0
  winds = List.filled_by(201, i => wind_at(keyframes, variation, route, minute, F64(i) / 200.0))
  for i, wind in winds {
    if (i > 0 and winds[i - 1] >= wind) or (i < 200 and winds[i + 1] > wind) { continue }
    var part = F64(i) / 200.0, step = 1.0 / 200.0
    for _ in 0..20 {
      step /= 2.0
      for tried in [max(part - step, 0.0), min(part + step, 1.0)] {
        [there, here] = [tried, part].map(it => wind_at(keyframes, variation, route, minute, it))
          else panic("two winds")
        if there > here { part = tried }
      }
    }

    strongest = max(strongest, wind_at(keyframes, variation, route, minute, part))
  }

  strongest
}

fn wind_at(keyframes: [Keyframe], worse: Variation, route: Line, minute: Int, part: F64) -> F64 {
  shape = plain_shape(keyframes, worse, F64(minute) + part)
  shape.peak * (1.0 - route.distance_to(shape.eye) / shape.radius)
}

test "a minute's wind is its strongest moment's, or at most 1 km/h more, and routes close by that" {
  set_time_limit(120s)
  var rng = random.new(1), closed_partway = 0
  for _ in 0..400 {
    // The keyframes are from one to twelve minutes apart, and the last is before minute 48.
    var keyframes = List<Keyframe>(), next = 0
    for _ in 0..2 + rng.below(3) {
      (x, y) = (rng.below(1001), rng.below(601))
      keyframes.push(keyframe(next, x, y, 40 + rng.below(761), 10 + rng.below(291)))
      next += 1 + rng.below(if rng.chance(0.5) { 2 } else { 12 })
    }

    variation = Variation { earlier: rng.below(3), wider: rng.below(101) }
    ends = List.filled_by(4, _ => F64(rng.below(601)))
    (route, limit) = (line(ends[0], ends[1], ends[2], ends[3]), 10 + rng.below(140))
    weather = Weather(storm_of(keyframes), variation)
    closes = weather.closing_minute(route, limit)
    if 0 < closes < clock.length { closed_partway += 1 }

    var so_far = 0.0
    for minute in -variation.earlier..next {
      strongest = plain_strongest(keyframes, variation, route, minute)
      expect strongest.floor() <= F64(weather.wind_on(route, minute)) <= strongest + 1.0

      so_far = max(so_far, strongest)
      if minute < 0 { continue }
      expect if minute < closes { so_far < F64(limit) } else { so_far >= F64(limit - 1) }
    }
  }

  expect closed_partway >= 50
}

test "a wind that comes to a whole number exactly isn't rounded down to the one below" {
  // The eye stands still, so the wind as each minute ends can be worked out in whole numbers.
  for gap in 0..200 by 7 {
    for minutes in [30, 70, 90, 210] {
      building = [keyframe(0, 600 + gap, 300, 210, 10), keyframe(minutes, 600 + gap, 300, 210, 220)]
      weather = Weather(storm_of(building), Variation {})
      for minute in 0..minutes {
        exact = (10 * minutes + 210 * (minute + 1)) * (210 - gap) / (minutes * 210)
        expect weather.wind_on(coast, minute) >= exact
      }
    }
  }
}

test "while a route is open, the wind is under its limit at each point and instant that's tried" {
  var rng = random.new(1), closed_partway = 0
  for _ in 0..200 {
    drawn = storm_of(List.filled_by(1 + rng.below(4), _ => {
      keyframe(
        rng.below(481),
        rng.below(1001),
        rng.below(601),
        40 + rng.below(761),
        10 + rng.below(291),
      )
    }))

    variation = Variation { earlier: rng.below(181), wider: rng.below(101) }
    ends = List.filled_by(4, _ => F64(rng.below(601)))
    (route, limit) = (line(ends[0], ends[1], ends[2], ends[3]), 10 + rng.below(140))

    closes = Weather(drawn, variation).closing_minute(route, limit)
    if 0 < closes < clock.length { closed_partway += 1 }
    for point in points_on(route, 20) {
      for halves in 0..closes * 2 {
        expect plain_wind(drawn.keyframes, variation, point, F64(halves) / 2.0) < F64(limit)
      }
    }
  }

  expect closed_partway >= 20
}

test "a storm can't jump over a route between two minutes" {
  jumping = storm_of([keyframe(10, 1000, 300, radius: 40), keyframe(11, 0, 300, radius: 40)])
  expect Weather(jumping, Variation {}).closing_minute(coast, 90) == 10
}

test "the wind at the eye is the full peak, however much wider the storm is" {
  overhead = storm_of([keyframe(0, 600, 300, radius: 58, peak: 121)])
  for wider in 0..=most_wider {
    expect Weather(overhead, Variation { wider }).wind_on(coast, 0) == 121
  }
}

test "a worse storm never keeps a route open for longer" (
  first: Keyframe,
  others: List<Keyframe>,
  from: Spot,
  to: Spot,
  limit: Wind,
  variation: Variation,
) {
  drawn = storm_of([first] + others)
  route = Line { from: from.point(), to: to.point() }
  expect Weather(drawn, variation).closing_minute(route, limit)
    <= Weather(drawn, Variation {}).closing_minute(route, limit)
}
