import ./journey { Trip, trip }
import ./network { easterly }
import ./rehearsal { Rehearsal, rehearse }
import ./storm { Keyframe, Storm, keyframe, storm_of }
import ./village { Family, chapel, islet, school, shore, small_village }
import ./weather { Variation, Weather }

fn last_from(village: Village, storm: Storm, home: Int) -> LastDeparture {
  network = Network(village, Weather(storm, Variation {}))
  last_departure(village, network, Roll(village), village.place(home))
}

fn summary(last: LastDeparture) -> (Int, Vehicle, Int, Int?)? {
  :by(found) = last else return none
  (found.minute, found.vehicle, found.shelter, found.bottleneck()?.route)
}

test "the last boat lands just as the crossing closes" {
  expect summary(last_from(small_village(), easterly(), islet))
    == (69, Vehicle.first_boat, school, some(14))
}

test "a farther shelter is used if its road outlasts the bridge" {
  expect summary(last_from(small_village(), easterly(), shore))
    == (430, Vehicle.truck, chapel, none)
}

test "a shelter that couldn't take the largest family doesn't count" {
  var village = small_village()
  village.place(chapel).role = :shelter(5)
  expect summary(last_from(village, easterly(), shore)) == (409, Vehicle.truck, school, some(12))

  village.place(school).role = :shelter(5)
  expect last_from(village, easterly(), shore) is :no_room
}

test "nor does one that the plan fills with other neighborhoods" {
  var village = small_village()
  village.place(school).role = :shelter(15)
  network = Network(village, Weather(easterly(), Variation {}))
  planned = rehearse([trip(:truck, 0, shore, school)]).at_end
  expect last_departure(village, network, planned, village.place(islet)) is :no_room
}

test "a neighborhood is cut off if no boat that's large enough can come in time" {
  // The crossing closes at minute 69. Only the small boat is at the islet, and it can't take the
  // Enads.
  early = storm_of([keyframe(0, 870, 400), keyframe(440, 430, 400)])
  expect last_from(small_village(), early, islet) is :cut_off
}

test "a neighborhood that can just be saved, with no minute to spare, isn't cut off" {
  // The boat is ready to leave the islet at minute 40, and the crossing closes at 70.
  just_enough = storm_of([keyframe(0, 871, 400), keyframe(440, 431, 400)])
  expect last_from(small_village(), just_enough, islet)
    is :by(Departure { minute: 40, vehicle: :first_boat, comes_by: none, .. })
}

test "a vehicle has to come early and wait if its way in closes before the way out" {
  over_the_bridge = storm_of([keyframe(228, 300, 187, 40, 168), keyframe(0, 300, 479, 478, 59)])

  // The bridge closes at minute 106, and takes 20 minutes to cross.
  expect last_from(small_village(), over_the_bridge, shore)
    is :by(Departure { comes_by: some(86), .. })
  expect last_from(small_village(), easterly(), islet) is :by(Departure { comes_by: none, .. })
}

test "a neighborhood with no route has no departure" {
  var village = small_village()
  village.routes.retain(route => route.kind != :crossing)
  expect last_from(village, easterly(), islet) is :no_route
}

test "a trip that sets out at the last minute gets through, and none does a minute later" (
  first: Keyframe,
  last: Keyframe,
  is_by_boat: Bool,
) {
  (village, storm) = (small_village(), storm_of([first, last]))
  home = if is_by_boat { islet } else { shore }
  :by(found) = last_from(village, storm, home) else return
  network = Network(village, Weather(storm, Variation {}))

  // Both vehicles that could be chosen start at the school, which is 30 minutes from either home.
  just_in_time = found.minute - boarding_minutes - 30
  starts = found.comes_by else just_in_time
  planned = Trip {
    ..trip(found.vehicle, starts, home, found.shelter),
    waits: just_in_time - starts,
  }

  on_time = Rehearsal(village, network, [planned])
  expect on_time.journeys[0] is journey.Journey { outcome: :completed, .. }
  expect on_time.journeys[0].sets_out == found.minute

  for shelter in [school, chapel] {
    starts_late = Trip { ..planned, shelter, starts: starts + 1 }
    waits_too_long = Trip { ..planned, shelter, waits: planned.waits + 1 }
    for late in [starts_late, waits_too_long] {
      expect Rehearsal(village, network, [late]).at_end.people_sheltered() == 0
    }
  }
}

test "a family that no vehicle could hold doesn't take away the others' departure" {
  var village = small_village()
  village.place(islet).role = :neighborhood([
    Family { id: 24, name: "Diaz", size: 4 },
    Family { id: 25, name: "Enad", size: 12 },
  ])
  expect last_from(village, easterly(), islet) is :by(Departure { minute: 69, .. })
}
