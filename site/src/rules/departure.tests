import ./journey { Trip, boarding_minutes, trip }
import ./clock
import ./model
import ./network { easterly }
import ./outlook
import ./rehearsal { Rehearsal, rehearse }
import ./samples { sample_count, sample_drill }
import ./storm { Keyframe, Storm, keyframe, storm_of }
import ./travel { link }
import ./village { Route, chapel, islet, ring_village, school, shore, small_village }
import ./weather { Variation, Weather }

fn last_from(village: Village, storm: Storm, home: Int) -> LastDeparture {
  network = Network(village, Weather(storm, Variation {}))
  last_departure(village, network, Roll(village), village.place(home))
}

fn summary(last: LastDeparture) -> (Int, Vehicle, Int, Int?)? {
  :by(found) = last else return none
  (found.leg.minute, found.leg.vehicle, found.leg.shelter, found.leg.bottleneck()?.route)
}

test "the last boat lands just as the crossing closes" {
  expect summary(last_from(small_village(), easterly(), islet))
    == (69, Vehicle.first_boat, school, some(14))
}

test "a farther shelter is used if its road outlasts the bridge" {
  expect summary(last_from(small_village(), easterly(), shore))
    == (430, Vehicle.truck, chapel, none)
}

test "the stretch that's named is the one with no time to spare, and not the first to close" {
  way = [link(0, 1, 10, 100), link(1, 2, 60, 130), link(2, 3, 10, 200)]
  expect Leg {
    minute: 60,
    vehicle: :truck,
    shelter: 3,
    way,
    way_in: none,
    comes_by: none,
  }.bottleneck() == way[1]
}

test "a shelter that couldn't take the largest family doesn't count" {
  var village = small_village()
  village.place(chapel).role = :shelter(5)
  expect summary(last_from(village, easterly(), shore)) == (409, Vehicle.truck, school, some(12))

  village.place(school).role = :shelter(5)
  expect last_from(village, easterly(), shore) is :no_room(6)
}

test "nor does one that the plan fills with other neighborhoods" {
  var village = small_village()
  village.place(school).role = :shelter(15)
  network = Network(village, Weather(easterly(), Variation {}))
  planned = rehearse([trip(:truck, 0, shore, school)]).at_end
  expect last_departure(village, network, planned, village.place(islet)) is :no_room(7)
}

test "of two equally late departures, the one with room for everyone is given, even by another vehicle" {
  // On a calm day, both the truck and a boat take 30 minutes, to the school and to the chapel.
  calm = storm_of([keyframe(0, 990, 10, 40, 10)])
  var village = small_village()
  village.routes.push(Route {
    id: 15,
    kind: :crossing,
    from: shore,
    to: chapel,
    limit: 50,
    minutes: 30,
  })

  village.setup(:first_boat).base = chapel
  village.place(school).role = :shelter(13)
  village.place(chapel).role = :shelter(14)
  expect summary(last_from(village, calm, shore)) == (450, Vehicle.first_boat, chapel, none)

  // A minute matters more than room.
  village.route(15).minutes = 31
  expect summary(last_from(village, calm, shore)) == (450, Vehicle.truck, school, none)

  // A family that can't travel needs no room.
  village.route(15).minutes = 30
  village.place(shore).role =
    :neighborhood(village.place(shore).families() + [Family { id: 26, name: "Faro", size: 11 }])
  expect summary(last_from(village, calm, shore)) == (450, Vehicle.first_boat, chapel, none)
}

test "a neighborhood is cut off if no boat that's large enough can come in time" {
  // The crossing closes at minute 69. Only the small boat is at the islet, and it can't take the
  // Enads.
  early = storm_of([keyframe(0, 870, 400), keyframe(440, 430, 400)])
  expect last_from(small_village(), early, islet) is :cut_off(7)
}

test "a neighborhood that can just be saved, with no minute to spare, isn't cut off" {
  // The boat is ready to leave the islet at minute 40, and the crossing closes at 70.
  just_enough = storm_of([keyframe(0, 871, 400), keyframe(440, 431, 400)])
  expect last_from(small_village(), just_enough, islet)
    is :by(Departure { leg: Leg { minute: 40, vehicle: :first_boat, comes_by: none, .. }, .. })
}

test "a vehicle has to come early and wait if its way in closes before the way out" {
  over_the_bridge = storm_of([keyframe(228, 300, 187, 40, 168), keyframe(0, 300, 479, 478, 59)])

  // The bridge closes at minute 106, and takes 20 minutes to cross.
  expect last_from(small_village(), over_the_bridge, shore)
    is :by(Departure { leg: Leg { comes_by: some(86), .. }, .. })
  expect last_from(small_village(), easterly(), islet)
    is :by(Departure { leg: Leg { comes_by: none, .. }, .. })
}

test "so does one whose only other way in is too slow" {
  var village = ring_village()
  village.route(15).minutes = 90

  // Over the bridge by minute 319, it's at the shore by 329. A minute later it would have to go
  // round, and wouldn't be there until 440.
  expect last_from(village, easterly(), shore)
    is :by(Departure { leg: Leg { minute: 430, comes_by: some(299), .. }, .. })

  // If the way round is quick enough, it can come that way and needn't wait.
  expect last_from(ring_village(), easterly(), shore)
    is :by(Departure { leg: Leg { minute: 430, comes_by: none, .. }, .. })
}

test "a neighborhood with no route has no departure" {
  var village = small_village()
  village.routes.retain(route => route.kind != :crossing)
  expect last_from(village, easterly(), islet) is :no_route
}

test "a trip that sets out at the last minute gets through, and none does a minute later" (
  first: Keyframe,
  last: Keyframe,
  is_by_boat: Bool,
) {
  (village, storm) = (small_village(), storm_of([first, last]))
  home = if is_by_boat { islet } else { shore }
  :by(found) = last_from(village, storm, home) else return
  network = Network(village, Weather(storm, Variation {}))

  // Both vehicles that could be chosen start at the school, which is 30 minutes from either home.
  just_in_time = found.leg.minute - boarding_minutes - 30
  starts = found.leg.comes_by else just_in_time
  planned = Trip {
    ..trip(found.leg.vehicle, starts, home, found.leg.shelter),
    waits: just_in_time - starts,
  }

  on_time = Rehearsal(village, network, [planned])
  expect on_time.journeys[0] is journey.Journey { outcome: :completed, .. }
  expect on_time.journeys[0].sets_out == found.leg.minute

  for shelter in [school, chapel] {
    starts_late = Trip { ..planned, shelter, starts: starts + 1 }
    waits_too_long = Trip { ..planned, shelter, waits: planned.waits + 1 }
    for late in [starts_late, waits_too_long] {
      expect Rehearsal(village, network, [late]).at_end.people_sheltered() == 0
    }
  }
}

test "a family that no vehicle could hold doesn't take away the others' departure" {
  var village = small_village()
  village.place(islet).role = :neighborhood([
    Family { id: 24, name: "Diaz", size: 4 },
    Family { id: 25, name: "Enad", size: 12 },
  ])
  expect last_from(village, easterly(), islet) is :by(Departure { leg: Leg { minute: 69, .. }, .. })
}

test "a neighborhood has no departure if none of its families fits any vehicle" {
  var village = small_village()
  village.place(islet).role = :neighborhood([Family { id: 25, name: "Enad", size: 12 }])
  expect last_from(village, easterly(), islet) is :no_room(12)
}

test "one whose families haven't been entered yet has the departure of a single person" {
  var village = small_village()
  village.place(islet).role = :neighborhood([])
  expect last_from(village, easterly(), islet) is :by(Departure { leg: Leg { minute: 69, .. }, .. })
}

// A vehicle and a shelter that could serve a neighborhood on a calm day. `last` is the last minute
// at which it could set out under the storm.
data Pairing { vehicle: Vehicle, shelter: Place, last: Int? }

fn pairings(village: Village, weather: Weather, home: Int) -> List<Pairing> {
  Vehicle.all.flat_map(vehicle => {
    base = village.setup(vehicle).base else return []
    hops = model.hops_for(village, weather, vehicle)
    ways_in = model.ways(hops, base, home)
    comes = ways_in.map(way => model.follow(way, base, 0)).filter(it => it.has_arrived)
    ready = comes.map(it => it.minute + model.boarding).min() else model.day

    village.ordinary_shelters().filter_map(shelter => {
      ways_out = model.ways(hops, home, shelter.id)
      if ways_in.is_empty() or ways_out.is_empty() { return none }
      last = List.filled_by(model.day, minute => minute).last_where(minute => {
        minute >= ready and ways_out.any(way => model.follow(way, home, minute).has_arrived)
      })

      Pairing { vehicle, shelter, last }
    })
  })
}

// Those whose vehicle and shelter both hold the largest family that any of the vehicles could.
fn large_enough(village: Village, planned: Roll, home: Place, all: [Pairing]) -> List<Pairing> {
  var largest = home.families().map(family => Int(family.size)).min() else 1
  for family in home.families() {
    if all.any(it => family.size <= village.setup(it.vehicle).seats) {
      largest = max(largest, family.size)
    }
  }

  all.filter(
    it => largest <= village.setup(it.vehicle).seats and it.has_room(planned, home, largest)
  )
}

fn Pairing.has_room(self, planned: Roll, home: Place, people: Int) -> Bool {
  others = planned.households.filter(
    it => it.home != home.id and it.whereabouts == :sheltered(@shelter.id)
  )
  people + others.sum(it => Int(it.family.size)) <= @shelter.capacity()
}

// Of the latest pairings, those with room for everyone who can travel, or all of them if none has.
fn preferred(village: Village, planned: Roll, home: Place, usable: [Pairing]) -> List<Pairing> {
  last = usable.filter_map(it => it.last).max()
  latest = usable.filter(it => it.last == last)
  travelers = home.families()
    .filter(family => usable.any(it => family.size <= village.setup(it.vehicle).seats))
  roomy = latest.filter(it => it.has_room(planned, home, travelers.sum(family => Int(family.size))))
  if roomy.is_empty() { latest } else { roomy }
}

test "in villages with many ways, the last departure is what trying every minute and way gives" {
  set_time_limit(120s)
  for seed in 0..sample_count {
    drill = sample_drill(seed)
    outlooks = outlook.outlooks(drill)
    under = outlooks[seed % outlooks.size]
    for home in drill.village.neighborhoods() {
      all = pairings(drill.village, under.weather, home.id)
      usable = large_enough(drill.village, outlooks[0].rehearsal.at_end, home, all)
      last = usable.filter_map(it => it.last).max()
      match under.departure_of(home.id) {
        :by(found) => {
          expect found.leg.minute == last
          expect preferred(drill.village, outlooks[0].rehearsal.at_end, home, usable).any(it => {
            (it.vehicle, it.shelter.id, it.last) == (found.leg.vehicle, found.leg.shelter, last)
          })
        }
        :cut_off(_) => expect last is none and not usable.is_empty()
        :no_room(_) => expect usable.is_empty() and not all.is_empty()
        :no_route => expect all.is_empty()
      }
    }
  }
}

// The trips that set out just at a last departure, found by trying each start.
fn trips_on_time(village: Village, network: Network, home: Int, found: Departure) -> List<Trip> {
  List.filled_by(found.leg.minute, starts => starts).filter_map(starts => {
    prompt = trip(found.leg.vehicle, clock.nearest(starts), home, found.leg.shelter)
    ready = try journey.follow_track(village, network, found.leg.vehicle, [prompt])[0].sets_out
    Trip { ..prompt, waits: try journey.Wait.of(found.leg.minute - ready) }
  })
}

test "a last departure can be rehearsed, and says when the vehicle has to come early and wait" {
  set_time_limit(120s)
  for seed in 0..sample_count {
    drill = sample_drill(seed)
    under = outlook.outlooks(drill)[seed % outlook.Trial.all.size]
    for home in drill.village.neighborhoods() {
      :by(found) = under.departure_of(home.id) else continue
      latest_trip = trips_on_time(drill.village, under.network, home.id, found).last()
        else panic("no trip can set out then")
      expect found.leg.comes_by
        == if latest_trip.waits > 0 { some(Int(latest_trip.starts)) } else { none }

      made = journey.follow_track(drill.village, under.network, found.leg.vehicle, [latest_trip])[0]
      expect made.outcome is :completed and made.sets_out == found.leg.minute

      late = Trip { ..latest_trip, waits: latest_trip.waits + 1 }
      expect journey.follow_track(drill.village, under.network, found.leg.vehicle, [
        late,
      ])[0].outcome is not :completed
    }
  }
}
