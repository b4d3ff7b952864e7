import ./model { Hop }
import ./network { easterly, small_network }
import ./samples { sample_count, sample_drill }
import ./storm
import ./village { chapel, islet, mill, ring_village, school, shore, small_village }
import ./weather { Variation, Weather }

pub fn trip(vehicle: Vehicle, starts: Minute, home: Int, shelter: Int) -> Trip {
  Trip { id: 100 + Int(vehicle) * 1000 + starts, vehicle, starts, home, shelter }
}

fn track(trips: [Trip]) -> List<Journey> {
  follow_track(small_village(), small_network(easterly()), trips[0].vehicle, trips)
}

test "a trip fetches, waits for boarding, and carries" {
  [only] = track([trip(:truck, 5, shore, chapel)]) else panic("one trip")
  expect only is Journey { starts: 5, sets_out: some(45), ends: 95, outcome: :completed, .. }
  expect only.carrying.map(it => (it.link.route, it.enters, it.until))
    == [(11, 45, 55), (13, 55, 95)]
}

test "a trip waits for the one before it, and starts from where that ended" {
  journeys = track([trip(:truck, 20, shore, school), trip(:truck, 5, shore, chapel)])
  expect journeys.map(it => (it.starts, it.ends)) == [(5, 95), (95, 185)]
}

test "a boat that lands as the crossing closes is safe, and one that's a minute later is caught" {
  expect track([trip(:first_boat, 29, islet, school)])[0].outcome is :completed

  late = track([trip(:first_boat, 30, islet, school), trip(:first_boat, 200, islet, school)])
  expect late[0] is Journey { sets_out: some(70), ends: 99, outcome: :caught(_), .. }
  expect late[1].outcome is :no_vehicle
}

test "nobody boards if the way out has already closed" {
  expect track([trip(:second_boat, 89, islet, school)])[0]
    is Journey { sets_out: none, outcome: :called_off(_), .. }
}

test "an empty truck that finds the bridge closed is free for another trip" {
  var village = small_village()
  village.setup(:truck).base = mill
  bridge_out = small_network(storm.Storm(storm.keyframe(0, 400, 400)))
  trips = [trip(:truck, 0, school, chapel), trip(:truck, 1, shore, chapel)]
  journeys = follow_track(village, bridge_out, :truck, trips)
  expect journeys[0].outcome is :called_off(_)
  expect journeys[1] is Journey { ends: 71, outcome: :completed, .. }
}

test "its next trip starts from where it turned back" {
  var village = small_village()
  village.setup(:truck).base = shore
  bridge_out = small_network(storm.Storm(storm.keyframe(0, 400, 400)))
  trips = [trip(:truck, 0, school, chapel), trip(:truck, 0, shore, chapel)]
  expect follow_track(village, bridge_out, :truck, trips).map(it => it.ends) == [10, 80]
}

fn ring_track(trips: [Trip]) -> List<Journey> {
  village = ring_village()
  follow_track(village, Network(village, Weather(easterly(), Variation {})), :truck, trips)
}

fn routes_of(stretches: [Stretch]) -> List<Int> { stretches.map(it => it.link.route) }

test "a driver goes round if the bridge would close during the wait" {
  // The truck is at the shore by minute 30, and has to leave by 289 to get over the bridge.
  just_in_time = ring_track([Trip { ..trip(:truck, 0, shore, school), waits: 249 }])[0]
  expect just_in_time is Journey { sets_out: some(289), ends: 319, outcome: :completed, .. }
  expect routes_of(just_in_time.carrying) == [11, 12]

  later = ring_track([Trip { ..trip(:truck, 0, shore, school), waits: 250 }])[0]
  expect later is Journey { sets_out: some(290), ends: 365, outcome: :completed, .. }
  expect routes_of(later.carrying) == [11, 13, 15]
}

test "a trip that's held up goes round a bridge that was open when it was due to start" {
  held_up = ring_track([trip(:truck, 230, shore, school), trip(:truck, 231, shore, chapel)])[1]
  expect held_up is Journey { starts: 300, sets_out: some(385), ends: 435, outcome: :completed, .. }
  expect routes_of(held_up.fetching) == [15, 13, 11]
}

test "a truck can't be sent over the water" {
  expect track([trip(:truck, 0, islet, school)])[0] is Journey { ends: 0, outcome: :no_route, .. }
}

test "a vehicle is at its base, then under way, and then where it was caught" {
  journeys = track([trip(:first_boat, 44, islet, school)])
  points =
    [0, 59, 80, 85, 300].map(minute => position(small_village(), :first_boat, journeys, minute))
  expect points.map(point => point?.x) == [400.0, 550.0, 700.0, 690.0, 550.0]
}

type Ending = arrived | turned_back | stuck | no_way | never_began

// `place` is where the vehicle can start its next trip from.
data Fate { ending: Ending, ends: Int, sets_out: Int? = none, place: Int? }

// What the README allows to become of a trip. There's more than one fate only if two ways tie.
fn allowed_fates(hops: [Hop], planned: Trip, place: Int?, starts: Int) -> List<Fate> {
  from = place else return [Fate { ending: :never_began, ends: starts, place }]
  if model.ways(hops, from, planned.home).is_empty()
      or model.ways(hops, planned.home, planned.shelter).is_empty() {
    return [Fate { ending: :no_way, ends: starts, place }]
  }

  model.choices(hops, from, planned.home, starts).flat_map(way => {
    stop = model.follow(way, from, starts)
    if stop.has_arrived {
      return fates_once_boarded(hops, planned, stop.minute + planned.waits + model.boarding)
    }

    ending: Ending = if stop.place is none { :stuck } else { :turned_back }
    [Fate { ending, ends: stop.minute, place: stop.place }]
  })
}

fn fates_once_boarded(hops: [Hop], planned: Trip, sets_out: Int) -> List<Fate> {
  model.choices(hops, planned.home, planned.shelter, sets_out).map(way => {
    stop = model.follow(way, planned.home, sets_out)
    if stop.has_arrived {
      Fate { ending: :arrived, ends: stop.minute, sets_out, place: planned.shelter }
    } else if stop.minute == sets_out {
      Fate { ending: :turned_back, ends: sets_out, place: planned.home }
    } else {
      Fate { ending: :stuck, ends: stop.minute, sets_out, place: none }
    }
  })
}

fn fate_of(made: Journey, place: Int?) -> Fate {
  fate = Fate { ending: :arrived, ends: made.ends, sets_out: made.sets_out, place }
  match made.outcome {
    :completed => Fate { ..fate, place: made.trip.shelter }
    :called_off(halt) => Fate { ..fate, ending: :turned_back, place: halt.link.from }
    :caught(_) => Fate { ..fate, ending: :stuck, place: none }
    :no_route => Fate { ..fate, ending: :no_way }
    :no_vehicle => Fate { ..fate, ending: :never_began }
  }
}

test "in villages with many ways, each trip ends as it does when every way is tried" {
  var seen = Set<Ending>()
  for seed in 0..sample_count {
    drill = sample_drill(seed)
    weather = Weather(drill.storm, drill.worse)
    network = Network(drill.village, weather)
    for vehicle in Vehicle.all {
      journeys = follow_track(drill.village, network, vehicle, drill.trips)
      expect journeys.map(it => it.trip)
        == drill.trips.filter(it => it.vehicle == vehicle).sorted_by(it => (it.starts, it.id))

      hops = model.hops_for(drill.village, weather, vehicle)
      var place = drill.village.setup(vehicle).base, free_at = 0
      for made in journeys {
        fate = fate_of(made, place)
        expect made.starts == max(free_at, made.trip.starts)
        expect allowed_fates(hops, made.trip, place, made.starts).has(fate)
        (place, free_at) = (fate.place, fate.ends)
        seen.add(fate.ending)
      }
    }
  }

  expect seen.size == Ending.all.size
}
