// Random drills in which there are several ways between places, routes close all through the day,
// and seats and shelter run short.
import random { Rng }
import ./clock
import ./drill { Drill }
import ./geometry { Spot }
import ./journey { Trip }
import ./storm { keyframe, storm_of }
import ./village { Role, RouteKind, Vehicle }
import ./weather { Variation }

// Tests go through this many seeds, so that each run tries the same drills. Those from
// `first_with_waiting` to `first_with_starts` have waiting shelters. So do half of the rest, in
// which families may start in shelters.
pub const sample_count = 1100
pub const first_with_waiting = 300
pub const first_with_starts = 800

fn pick<T: Copy>(edit rng: Rng, choices: [T]) -> T { choices[rng.below(choices.size)] }

// Times are mostly multiples of five, so that things often fall in the same minute.
fn some_minutes(edit rng: Rng, most: Int) -> Int {
  if rng.chance(0.8) { 5 * (1 + rng.below(most / 5)) } else { 1 + rng.below(most) }
}

pub fn sample_drill(seed: Int) -> Drill {
  var rng = random.new(seed)

  // The storm stands over the village and builds all day, so a route's limit sets when it closes.
  storm = storm_of([keyframe(0, 500, 300, 800, 10), keyframe(480, 500, 300, 800, 280)])
  worse = Variation { earlier: rng.below(90), wider: rng.below(50) }
  var made = Drill { title: "Sample", storm, worse }

  roles: List<Role> = [
    :neighborhood([]),
    :neighborhood([]),
    :shelter(rng.below(30)),
    :shelter(rng.below(30)),
    :junction,
  ]
  var places = List<Int>()
  for role in roles {
    places.push(made.add_place(role, Spot { x: 450 + rng.below(100), y: 250 + rng.below(100) }))
  }

  (homes, shelters) = (places[..2], places[2..4])
  for _ in 0..rng.below(12) {
    made.add_family(pick(edit rng, homes), "Family", 1 + rng.below(9))
  }

  for _ in 0..4 + rng.below(18) {
    kind = pick(edit rng, [RouteKind.road, :bridge, :crossing, :crossing])
    id = made.connect(kind, pick(edit rng, places), pick(edit rng, places)) else continue
    edit route = made.village.route(id)
    route.minutes = some_minutes(edit rng, 60)
    route.limit = 10 + rng.below(291)
  }

  for vehicle in Vehicle.all {
    stops = made.village.stops_for(vehicle).map(place => place.id)
    made.village.setup(vehicle).seats = 3 + rng.below(10)
    made.village.setup(vehicle).base = rng.choice(stops)
  }

  for _ in 0..rng.below(10) {
    trip = Trip {
      id: 0,
      vehicle: pick(edit rng, Vehicle.all),
      starts: some_minutes(edit rng, if rng.chance(0.7) { 150 } else { clock.length }),
      home: pick(edit rng, homes),
      shelter: pick(edit rng, shelters),
      waits: if rng.chance(0.3) { some_minutes(edit rng, 120) } else { 0 },
    }

    _ = made.add_trip(trip)
  }

  has_waiting = if seed < first_with_starts { seed >= first_with_waiting } else { seed % 2 == 0 }
  if has_waiting { add_waiting_shelters(edit rng, edit made, homes, shelters) }
  if seed >= first_with_starts { start_in_shelters(edit rng, edit made, homes, shelters) }
  made
}

// In some neighborhoods, that's every family for which there's room.
fn start_in_shelters(edit rng: Rng, edit made: Drill, homes: [Int], shelters: [Int]) {
  var places_left = shelters.map(id => Int(made.village.place(id).capacity()))
  for home in homes {
    share = pick(edit rng, [0.2, 0.4, 1.0])
    made.change_families(home, families => {
      for edit family in families {
        i = rng.below(shelters.size)
        if not rng.chance(share) or family.size > places_left[i] { continue }
        places_left[i] -= family.size
        family.starts_in = shelters[i]
      }
    })
  }
}

fn join(edit rng: Rng, edit made: Drill, kind: RouteKind, from: Int, to: Int) {
  id = made.connect(kind, from, to) else return
  made.village.route(id).minutes = some_minutes(edit rng, 40)
  made.village.route(id).limit = 60 + rng.below(241)
}

// Most of the old routes go, so that a change is often the only way, or the latest.
fn add_waiting_shelters(edit rng: Rng, edit made: Drill, homes: [Int], shelters: [Int]) {
  for route in copy made.village.routes {
    if rng.chance(0.6) { made.remove_route(route.id) }
  }

  for _ in 0..rng.below(8) {
    made.add_family(pick(edit rng, homes), "Family", 1 + rng.below(6))
  }

  if rng.chance(0.5) { made.trips.clear() }
  made.village.place(shelters[1]).set_capacity(rng.below(60))
  for _ in 0..1 + rng.below(2) {
    spot = Spot { x: 450 + rng.below(100), y: 250 + rng.below(100) }
    stop = made.add_place(:waiting_shelter(rng.below(25)), spot)
    boats_land = rng.chance(0.7)
    (kind_in, kind_on) = if boats_land {
      (RouteKind.crossing, RouteKind.road)
    } else {
      (RouteKind.road, RouteKind.crossing)
    }

    for home in homes {
      if rng.chance(0.8) { join(edit rng, edit made, kind_in, home, stop) }
    }

    for shelter in shelters {
      if rng.chance(0.8) { join(edit rng, edit made, kind_on, stop, shelter) }
    }

    for _ in 0..2 + rng.below(6) {
      is_pick_up = rng.chance(0.4)
      is_by_boat = if rng.chance(0.9) { boats_land != is_pick_up } else { rng.chance(0.5) }
      _ = made.add_trip(Trip {
        id: 0,
        vehicle: if is_by_boat { pick(edit rng, Vehicle.all[1..]) } else { :truck },
        starts: some_minutes(edit rng, if is_pick_up { 200 } else { 60 }),
        home: if is_pick_up { stop } else { pick(edit rng, homes) },
        shelter: if is_pick_up { pick(edit rng, shelters) } else { stop },
        waits: if rng.chance(0.3) { some_minutes(edit rng, 60) } else { 0 },
      })
    }
  }

  for vehicle in Vehicle.all {
    stops = made.village.stops_for(vehicle).map(place => place.id)
    made.village.setup(vehicle).base = rng.choice(stops)
  }
}

test "every sample is a drill that the page would open" {
  for seed in 0..sample_count { expect sample_drill(seed).is_sound() }
}
