// Random drills in which there are several ways between places, routes close all through the day,
// and seats and shelter run short.
import random { Rng }
import ./clock
import ./drill { Drill }
import ./geometry { Spot }
import ./journey { Trip }
import ./storm { keyframe, storm_of }
import ./village { Role, RouteKind, Vehicle }
import ./weather { Variation }

// Tests go through this many seeds, so that each run tries the same drills.
pub const sample_count = 300

fn pick<T: Copy>(edit rng: Rng, choices: [T]) -> T { choices[rng.below(choices.size)] }

// Times are mostly multiples of five, so that things often fall in the same minute.
fn some_minutes(edit rng: Rng, most: Int) -> Int {
  if rng.chance(0.8) { 5 * (1 + rng.below(most / 5)) } else { 1 + rng.below(most) }
}

pub fn sample_drill(seed: Int) -> Drill {
  var rng = random.new(seed)

  // The storm stands over the village and builds all day, so a route's limit sets when it closes.
  storm = storm_of([keyframe(0, 500, 300, 800, 10), keyframe(480, 500, 300, 800, 280)])
  worse = Variation { earlier: rng.below(90), wider: rng.below(50) }
  var made = Drill { title: "Sample", storm, worse }

  roles: List<Role> = [
    :neighborhood([]),
    :neighborhood([]),
    :shelter(rng.below(30)),
    :shelter(rng.below(30)),
    :junction,
  ]
  var places = List<Int>()
  for role in roles {
    places.push(made.add_place(role, Spot { x: 450 + rng.below(100), y: 250 + rng.below(100) }))
  }

  (homes, shelters) = (places[..2], places[2..4])
  for _ in 0..rng.below(12) {
    made.add_family(pick(edit rng, homes), "Family", 1 + rng.below(9))
  }

  for _ in 0..4 + rng.below(18) {
    kind = pick(edit rng, [RouteKind.road, :bridge, :crossing, :crossing])
    id = made.connect(kind, pick(edit rng, places), pick(edit rng, places)) else continue
    edit route = made.village.route(id)
    route.minutes = some_minutes(edit rng, 60)
    route.limit = 10 + rng.below(291)
  }

  for vehicle in Vehicle.all {
    stops = made.village.stops_for(vehicle).map(place => place.id)
    made.village.setup(vehicle).seats = 3 + rng.below(10)
    made.village.setup(vehicle).base = rng.choice(stops)
  }

  for _ in 0..rng.below(10) {
    trip = Trip {
      id: 0,
      vehicle: pick(edit rng, Vehicle.all),
      starts: some_minutes(edit rng, if rng.chance(0.7) { 150 } else { clock.length }),
      home: pick(edit rng, homes),
      shelter: pick(edit rng, shelters),
      waits: if rng.chance(0.3) { some_minutes(edit rng, 120) } else { 0 },
    }

    _ = made.add_trip(trip)
  }

  made
}

test "every sample is a drill that the page would open" {
  for seed in 0..sample_count { expect sample_drill(seed).is_sound() }
}
