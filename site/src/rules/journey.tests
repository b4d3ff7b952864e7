import ./network { easterly, small_network }
import ./storm
import ./village { chapel, islet, mill, school, shore, small_village }

pub fn trip(vehicle: Vehicle, starts: Minute, home: Int, shelter: Int) -> Trip {
  Trip { id: 100 + Int(vehicle) * 1000 + starts, vehicle, starts, home, shelter }
}

fn track(trips: [Trip]) -> List<Journey> {
  follow_track(small_village(), small_network(easterly()), trips[0].vehicle, trips)
}

test "a trip fetches, waits for boarding, and carries" {
  [only] = track([trip(:truck, 5, shore, chapel)]) else panic("one trip")
  expect only is Journey { starts: 5, sets_out: some(45), ends: 95, outcome: :completed, .. }
  expect only.carrying.map(it => (it.link.route, it.enters, it.until))
    == [(11, 45, 55), (13, 55, 95)]
}

test "a trip waits for the one before it, and starts from where that ended" {
  journeys = track([trip(:truck, 20, shore, school), trip(:truck, 5, shore, chapel)])
  expect journeys.map(it => (it.starts, it.ends)) == [(5, 95), (95, 185)]
}

test "a boat that lands as the crossing closes is safe, and one that's a minute later is caught" {
  expect track([trip(:first_boat, 29, islet, school)])[0].outcome is :completed

  late = track([trip(:first_boat, 30, islet, school), trip(:first_boat, 200, islet, school)])
  expect late[0] is Journey { sets_out: some(70), ends: 99, outcome: :caught(_), .. }
  expect late[1].outcome is :no_vehicle
}

test "nobody boards if the way out has already closed" {
  expect track([trip(:second_boat, 89, islet, school)])[0]
    is Journey { sets_out: none, outcome: :called_off(_), .. }
}

test "an empty truck that finds the bridge closed is free for another trip" {
  var village = small_village()
  village.setup(:truck).base = mill
  bridge_out = small_network(storm.Storm(storm.keyframe(0, 400, 400)))
  trips = [trip(:truck, 0, school, chapel), trip(:truck, 1, shore, chapel)]
  journeys = follow_track(village, bridge_out, :truck, trips)
  expect journeys[0].outcome is :called_off(_)
  expect journeys[1] is Journey { ends: 71, outcome: :completed, .. }
}

test "its next trip starts from where it turned back" {
  var village = small_village()
  village.setup(:truck).base = shore
  bridge_out = small_network(storm.Storm(storm.keyframe(0, 400, 400)))
  trips = [trip(:truck, 0, school, chapel), trip(:truck, 0, shore, chapel)]
  expect follow_track(village, bridge_out, :truck, trips).map(it => it.ends) == [10, 80]
}

test "a truck can't be sent over the water" {
  expect track([trip(:truck, 0, islet, school)])[0] is Journey { ends: 0, outcome: :no_route, .. }
}

test "a vehicle is at its base, then under way, and then where it was caught" {
  journeys = track([trip(:first_boat, 44, islet, school)])
  points = [0, 59, 80, 300].map(minute => position(small_village(), :first_boat, journeys, minute))
  expect points.map(point => point?.x) == [400.0, 550.0, 700.0, 550.0]
}
