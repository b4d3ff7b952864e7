import ./network { easterly, small_network }
import ./storm
import ./village { chapel, islet, mill, ring_village, school, shore, small_village }
import ./weather { Variation, Weather }

pub fn trip(vehicle: Vehicle, starts: Minute, home: Int, shelter: Int) -> Trip {
  Trip { id: 100 + Int(vehicle) * 1000 + starts, vehicle, starts, home, shelter }
}

fn track(trips: [Trip]) -> List<Journey> {
  follow_track(small_village(), small_network(easterly()), trips[0].vehicle, trips)
}

test "a trip fetches, waits for boarding, and carries" {
  [only] = track([trip(:truck, 5, shore, chapel)]) else panic("one trip")
  expect only is Journey { starts: 5, sets_out: some(45), ends: 95, outcome: :completed, .. }
  expect only.carrying.map(it => (it.link.route, it.enters, it.until))
    == [(11, 45, 55), (13, 55, 95)]
}

test "a trip waits for the one before it, and starts from where that ended" {
  journeys = track([trip(:truck, 20, shore, school), trip(:truck, 5, shore, chapel)])
  expect journeys.map(it => (it.starts, it.ends)) == [(5, 95), (95, 185)]
}

test "a boat that lands as the crossing closes is safe, and one that's a minute later is caught" {
  expect track([trip(:first_boat, 29, islet, school)])[0].outcome is :completed

  late = track([trip(:first_boat, 30, islet, school), trip(:first_boat, 200, islet, school)])
  expect late[0] is Journey { sets_out: some(70), ends: 99, outcome: :caught(_), .. }
  expect late[1].outcome is :no_vehicle
}

test "nobody boards if the way out has already closed" {
  expect track([trip(:second_boat, 89, islet, school)])[0]
    is Journey { sets_out: none, outcome: :called_off(_), .. }
}

test "an empty truck that finds the bridge closed is free for another trip" {
  var village = small_village()
  village.setup(:truck).base = mill
  bridge_out = small_network(storm.Storm(storm.keyframe(0, 400, 400)))
  trips = [trip(:truck, 0, school, chapel), trip(:truck, 1, shore, chapel)]
  journeys = follow_track(village, bridge_out, :truck, trips)
  expect journeys[0].outcome is :called_off(_)
  expect journeys[1] is Journey { ends: 71, outcome: :completed, .. }
}

test "its next trip starts from where it turned back" {
  var village = small_village()
  village.setup(:truck).base = shore
  bridge_out = small_network(storm.Storm(storm.keyframe(0, 400, 400)))
  trips = [trip(:truck, 0, school, chapel), trip(:truck, 0, shore, chapel)]
  expect follow_track(village, bridge_out, :truck, trips).map(it => it.ends) == [10, 80]
}

fn ring_track(trips: [Trip]) -> List<Journey> {
  village = ring_village()
  follow_track(village, Network(village, Weather(easterly(), Variation {})), :truck, trips)
}

fn routes_of(stretches: [Stretch]) -> List<Int> { stretches.map(it => it.link.route) }

test "a driver goes round if the bridge would close during the wait" {
  // The truck is at the shore by minute 30, and has to leave by 289 to get over the bridge.
  just_in_time = ring_track([Trip { ..trip(:truck, 0, shore, school), waits: 249 }])[0]
  expect just_in_time is Journey { sets_out: some(289), ends: 319, outcome: :completed, .. }
  expect routes_of(just_in_time.carrying) == [11, 12]

  later = ring_track([Trip { ..trip(:truck, 0, shore, school), waits: 250 }])[0]
  expect later is Journey { sets_out: some(290), ends: 365, outcome: :completed, .. }
  expect routes_of(later.carrying) == [11, 13, 15]
}

test "a trip that's held up goes round a bridge that was open when it was due to start" {
  held_up = ring_track([trip(:truck, 230, shore, school), trip(:truck, 231, shore, chapel)])[1]
  expect held_up is Journey { starts: 300, sets_out: some(385), ends: 435, outcome: :completed, .. }
  expect routes_of(held_up.fetching) == [15, 13, 11]
}

test "a truck can't be sent over the water" {
  expect track([trip(:truck, 0, islet, school)])[0] is Journey { ends: 0, outcome: :no_route, .. }
}

test "a vehicle is at its base, then under way, and then where it was caught" {
  journeys = track([trip(:first_boat, 44, islet, school)])
  points = [0, 59, 80, 300].map(minute => position(small_village(), :first_boat, journeys, minute))
  expect points.map(point => point?.x) == [400.0, 550.0, 700.0, 550.0]
}
