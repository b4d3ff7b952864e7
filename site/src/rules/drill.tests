import ./journey { trip }
import ./network { easterly }
import ./outlook
import ./samples { sample_count, sample_drill }
import ./village { chapel, islet, mill, school, shore, small_village, start_in }

pub fn small_drill(trips: List<Trip> = []) -> Drill {
  Drill { title: "Small drill", village: small_village(), storm: easterly(), trips }
}

test "removing a place takes its routes and trips, and moves the vehicles that were kept there" {
  var drill = small_drill([trip(:truck, 0, shore, school), trip(:truck, 90, shore, chapel)])
  drill.remove_place(school)
  expect drill.village.routes.map(route => route.id) == [11, 13]
  expect drill.trips.map(it => it.shelter) == [chapel]
  expect drill.village.fleet.map(setup => setup.base) == [shore, none, islet]
}

test "changing what a shelter is for removes just the trips that it rules out" {
  var drill = small_drill([trip(:first_boat, 0, islet, school), trip(:truck, 0, shore, chapel)])
  pick_up = trip(:truck, 90, school, chapel)
  expect drill.add_trip(pick_up) is none

  drill.set_waiting(school, true)
  expect drill.add_trip(pick_up) is not none and drill.village.place(school).capacity() == 20
  for (shelter, is_for_waiting) in [(school, false), (chapel, true)] {
    var changed = copy drill
    changed.set_waiting(shelter, is_for_waiting)
    expect changed.trips == drill.trips[..2]
    expect from_text(json.encode(Drill { ..changed, trips: drill.trips })) is none
  }
}

test "removing a shelter, or making it only for waiting, sends home just those who start there" {
  var expected = small_drill()
  start_in(edit expected.village, chapel, ["Cruz"])
  var before = copy expected
  start_in(edit before.village, school, ["Abad", "Enad"])

  var removed = copy before, ticked = copy before, untouched = copy before
  removed.remove_place(school)
  ticked.set_waiting(school, true)
  for after in [removed, ticked] {
    expect after.village.neighborhoods() == expected.village.neighborhoods() and after.is_sound()
  }

  untouched.set_waiting(school, false)
  expect untouched == before
}

test "a file is read only if each family starts at home, or in an ordinary shelter with room" {
  var full = small_drill()
  start_in(edit full.village, chapel, ["Abad", "Diaz"])
  expect from_text(json.encode(full)) == full

  var crowded = copy full, waiting = copy full
  crowded.village.place(chapel).set_capacity(9)
  waiting.village.place(chapel).role = :waiting_shelter(10)
  expect from_text(json.encode(crowded)) is none and from_text(json.encode(waiting)) is none
  for place in [shore, mill, 77] {
    var misplaced = copy full
    start_in(edit misplaced.village, place, ["Cruz"])
    expect from_text(json.encode(misplaced)) is none
  }
}

test "removing a route moves a vehicle that's left with none" {
  var drill = small_drill()
  drill.remove_route(12)
  expect drill.village.fleet.map(setup => setup.base) == [shore, school, islet]
}

test "the first crossing gives the boats a base" {
  var drill = blank()
  home = drill.add_place(:neighborhood([]), Spot { x: 1, y: 1 })
  other = drill.add_place(:neighborhood([]), Spot { x: 99, y: 1 })
  expect drill.connect(:crossing, home, other) is not none
  expect drill.village.fleet.map(setup => setup.base) == [none, home, home]
  expect drill.village.places.map(place => Text(place.name)) == ["Neighborhood 1", "Neighborhood 2"]
}

test "two places are joined at most once by each kind of route" {
  var drill = small_drill()
  expect drill.connect(:road, mill, shore) is none and drill.connect(:road, mill, mill) is none
  expect drill.connect(:crossing, mill, shore) is not none
}

test "a file whose parts don't fit together isn't read" {
  text = json.encode(small_drill([trip(:first_boat, 0, islet, school)]))
  expect from_text(text) is not none

  damage = [
    (`"to":2`, `"to":77`),
    (`"id":22`, `"id":21`),
    (`"base":4`, `"base":77`),
    (`"shelter":3`, `"shelter":2`),
    (`"minute":440`, `"minute":0`),
    (`"size":6`, `"size":-6`),
    (`"from":1`, `"from":77`),
    (`"from":1`, `"from":2`),
    (`"home":4`, `"home":3`),
    (`"id":22`, `"id":-1`),
    (`"id":22`, `"id":1000000000`),
  ]
  for (sound, damaged) in damage { expect from_text(text.replace(sound, damaged)) is none }
}

test "a drill that has used the largest id can still be added to and read back" {
  var drill = small_drill([Trip { ..trip(:truck, 0, shore, school), id: 999_999_999 }])
  expect drill.is_sound()
  drill.add_family(shore, "Fajardo", 2)
  drill.add_family(shore, "Galang", 2)
  expect from_text(json.encode(drill)) == drill
}

test "under any storm, moving a trip changes no other's start but to keep it behind that trip" {
  set_time_limit(120s)
  for seed in 0..sample_count {
    before = sample_drill(seed)
    seen = outlook.outlooks(before)[seed % outlook.Trial.all.size].rehearsal.journeys
    for i, moved in seen {
      for minutes in [-60, -5, 5, 60] {
        var after = copy before
        after.shift_trip(moved.trip.id, minutes, seen)
        starts = (after.find_trip(moved.trip.id) else panic("it's still there")).starts
        aimed_at = clock.nearest(moved.starts + minutes)
        expect starts == if minutes < 0 { min(aimed_at, moved.trip.starts) } else { aimed_at }

        // The trips that are still seen to come after it have to be made after it, in their order.
        behind = seen[i + 1..]
          .filter(it => it.trip.vehicle == moved.trip.vehicle and it.starts > aimed_at)
          .map(it => it.trip.id)
        if starts + behind.size <= clock.length {
          order = after.trips.sorted_by(it => it.starts).map(it => it.id)
          expect order.filter(id => id == moved.trip.id or behind.has(id))
            == [moved.trip.id] + behind
        }

        for j, now in after.trips {
          if now.id == moved.trip.id or now == before.trips[j] { continue }
          expect minutes > 0 and behind.has(now.id)
          expect before.trips[j].starts < now.starts <= starts + behind.size
        }
      }
    }
  }
}

type Id = Int where 0 <= it <= 28

type Edit =
  | add_shelter(Spot)
  | add_neighborhood(Spot)
  | add_family(Id, Name, FamilySize)
  | add_trip(Vehicle, Id, Id)
  | connect(RouteKind, Id, Id)
  | remove_place(Id)
  | remove_route(Id)
  | set_waiting(Id, Bool)

test "whatever is done to a drill, it can be saved and read back" (
  edits: List<Edit>,
  has_some_in_shelter: Bool,
) {
  var drill = small_drill()
  if has_some_in_shelter {
    start_in(edit drill.village, school, ["Abad", "Enad"])
    start_in(edit drill.village, chapel, ["Cruz"])
  }

  for step in edits {
    match step {
      :add_shelter(spot) => _ = drill.add_place(:shelter(9), spot)
      :add_neighborhood(spot) => _ = drill.add_place(:neighborhood([]), spot)
      :add_family(home, name, size) => drill.add_family(home, name, size)
      :add_trip(vehicle, home, shelter) => _ = drill.add_trip(trip(vehicle, 0, home, shelter))
      :connect(kind, from, to) => _ = drill.connect(kind, from, to)
      :remove_place(id) => drill.remove_place(id)
      :remove_route(id) => drill.remove_route(id)
      :set_waiting(id, is_for_waiting) => drill.set_waiting(id, is_for_waiting)
    }
  }

  expect from_text(json.encode(drill)) == drill
}
