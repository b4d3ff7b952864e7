import ./journey { Trip, boarding_minutes, trip }
import ./clock
import ./model
import ./network { easterly }
import ./outlook { listed }
import ./rehearsal { Rehearsal, rehearse }
import ./samples { sample_count, sample_drill }
import ./storm { Keyframe, Storm, keyframe, storm_of }
import ./travel { link }
import ./village {
  Route, Vehicle, chapel, islet, landing_village, ring_village, school, shore, small_village,
  start_in,
}
import ./weather { Variation, Weather }

const calm: Storm = storm_of([keyframe(0, 990, 10, 40, 10)])

fn last_from(village: Village, storm: Storm, home: Int) -> Timing {
  last_after(Roll(village), village, storm, home)
}

fn last_after(planned: Roll, village: Village, storm: Storm, home: Int) -> Timing {
  origin = origin_at(planned, village.place(home)) else panic("it has a last departure")
  last_departure(village, Network(village, Weather(storm, Variation {})), planned, origin).timing
}

fn summary(last: Timing) -> (Int, Vehicle, Int, Int?)? {
  :by(found) = last else return none
  (found.leg.minute, found.leg.vehicle, found.leg.shelter, found.leg.bottleneck()?.route)
}

test "the last boat lands just as the crossing closes" {
  expect summary(last_from(small_village(), easterly(), islet))
    == (69, Vehicle.first_boat, school, some(14))
}

test "a farther shelter is used if its road outlasts the bridge" {
  expect summary(last_from(small_village(), easterly(), shore))
    == (430, Vehicle.truck, chapel, none)
}

test "the stretch that's named is the one with no time to spare, and not the first to close" {
  way = [link(0, 1, 10, 100), link(1, 2, 60, 130), link(2, 3, 10, 200)]
  expect Leg {
    minute: 60,
    vehicle: :truck,
    shelter: 3,
    way,
    way_in: none,
    comes_by: none,
  }.bottleneck() == way[1]
}

test "a shelter that couldn't take the largest family doesn't count" {
  var village = small_village()
  village.place(chapel).role = :shelter(5)
  expect summary(last_from(village, easterly(), shore)) == (409, Vehicle.truck, school, some(12))

  village.place(school).role = :shelter(5)
  expect last_from(village, easterly(), shore) is :no_room(6)
}

test "nor does one that the plan fills with other neighborhoods" {
  var village = small_village()
  village.place(school).role = :shelter(15)
  planned = rehearse([trip(:truck, 0, shore, school)]).at_end
  expect last_after(planned, village, easterly(), islet) is :no_room(7)
}

test "a time is for those who start at home, and their neighbors' places in a shelter are taken" {
  // The Abads leave four places in the chapel, which is too few for the Batos.
  var village = small_village()
  start_in(edit village, chapel, ["Abad"])
  expect summary(last_from(village, easterly(), shore)) == (409, Vehicle.truck, school, some(12))

  start_in(edit village, school, ["Bato"])
  expect last_from(village, easterly(), shore)
    is :by(Departure { leg: Leg { minute: 430, .. }, room: 4, .. })
}

test "if every family starts in a shelter, the time is for one person" {
  var village = small_village()
  start_in(edit village, school, ["Diaz", "Enad"])
  village.place(school).set_capacity(12)
  expect last_from(village, easterly(), islet) is :by(Departure { room: 1, .. })

  village.place(school).set_capacity(11)
  expect last_from(village, easterly(), islet) is :no_room(1)
}

test "of two equally late departures, the one with room for everyone is given, even by another vehicle" {
  // On a calm day, both the truck and a boat take 30 minutes, to the school and to the chapel.
  var village = small_village()
  village.routes.push(Route {
    id: 15,
    kind: :crossing,
    from: shore,
    to: chapel,
    limit: 50,
    minutes: 30,
  })

  village.setup(:first_boat).base = chapel
  village.place(school).role = :shelter(13)
  village.place(chapel).role = :shelter(14)
  expect summary(last_from(village, calm, shore)) == (450, Vehicle.first_boat, chapel, none)

  // A minute matters more than room.
  village.route(15).minutes = 31
  expect summary(last_from(village, calm, shore)) == (450, Vehicle.truck, school, none)

  // A family that can't travel needs no room.
  village.route(15).minutes = 30
  village.place(shore).role =
    :neighborhood(village.place(shore).families() + [Family { id: 26, name: "Faro", size: 11 }])
  expect summary(last_from(village, calm, shore)) == (450, Vehicle.first_boat, chapel, none)
}

test "a neighborhood is cut off if no boat that's large enough can come in time" {
  // The crossing closes at minute 69. Only the small boat is at the islet, and it can't take the
  // Enads.
  early = storm_of([keyframe(0, 870, 400), keyframe(440, 430, 400)])
  expect last_from(small_village(), early, islet) is :cut_off(7)
}

test "a neighborhood that can just be saved, with no minute to spare, isn't cut off" {
  // The boat is ready to leave the islet at minute 40, and the crossing closes at 70.
  just_enough = storm_of([keyframe(0, 871, 400), keyframe(440, 431, 400)])
  expect last_from(small_village(), just_enough, islet)
    is :by(Departure { leg: Leg { minute: 40, vehicle: :first_boat, comes_by: none, .. }, .. })
}

test "a vehicle has to come early and wait if its way in closes before the way out" {
  over_the_bridge = storm_of([keyframe(0, 300, 300, peak: 33), keyframe(107, 300, 300, peak: 140)])

  // The bridge gets half the eye's wind, so it closes at minute 106. It takes 20 minutes to cross.
  expect last_from(small_village(), over_the_bridge, shore)
    is :by(Departure { leg: Leg { comes_by: some(86), .. }, .. })
  expect last_from(small_village(), easterly(), islet)
    is :by(Departure { leg: Leg { comes_by: none, .. }, .. })
}

test "so does one whose only other way in is too slow" {
  var village = ring_village()
  village.route(15).minutes = 90

  // Over the bridge by minute 319, it's at the shore by 329. A minute later it would have to go
  // round, and wouldn't be there until 440.
  expect last_from(village, easterly(), shore)
    is :by(Departure { leg: Leg { minute: 430, comes_by: some(299), .. }, .. })

  // If the way round is quick enough, it can come that way and needn't wait.
  expect last_from(ring_village(), easterly(), shore)
    is :by(Departure { leg: Leg { minute: 430, comes_by: none, .. }, .. })
}

test "a neighborhood with no route has no departure" {
  var village = small_village()
  village.routes.retain(route => route.kind != :crossing)
  expect last_from(village, easterly(), islet) is :no_route
}

test "a trip that sets out at the last minute gets through, and none does a minute later" (
  first: Keyframe,
  last: Keyframe,
  is_by_boat: Bool,
) {
  (village, storm) = (small_village(), storm_of([first, last]))
  home = if is_by_boat { islet } else { shore }
  :by(found) = last_from(village, storm, home) else return
  network = Network(village, Weather(storm, Variation {}))

  // Both vehicles that could be chosen start at the school, which is 30 minutes from either home.
  just_in_time = found.leg.minute - boarding_minutes - 30
  starts = found.leg.comes_by else just_in_time
  planned = Trip {
    ..trip(found.leg.vehicle, starts, home, found.leg.shelter),
    waits: just_in_time - starts,
  }

  on_time = Rehearsal(village, network, [planned])
  expect on_time.journeys[0] is journey.Journey { outcome: :completed, .. }
  expect on_time.journeys[0].sets_out == found.leg.minute

  for shelter in [school, chapel] {
    starts_late = Trip { ..planned, shelter, starts: starts + 1 }
    waits_too_long = Trip { ..planned, shelter, waits: planned.waits + 1 }
    for late in [starts_late, waits_too_long] {
      expect Rehearsal(village, network, [late]).at_end.people_sheltered() == 0
    }
  }
}

test "a family that no vehicle could hold doesn't take away the others' departure" {
  var village = small_village()
  village.place(islet).role = :neighborhood([
    Family { id: 24, name: "Diaz", size: 4 },
    Family { id: 25, name: "Enad", size: 12 },
  ])
  expect last_from(village, easterly(), islet) is :by(Departure { leg: Leg { minute: 69, .. }, .. })
}

test "a neighborhood has no departure if none of its families fits any vehicle" {
  var village = small_village()
  village.place(islet).role = :neighborhood([Family { id: 25, name: "Enad", size: 12 }])
  expect last_from(village, easterly(), islet) is :no_room(12)
}

test "one whose families haven't been entered yet has the departure of a single person" {
  var village = small_village()
  village.place(islet).role = :neighborhood([])
  expect last_from(village, easterly(), islet) is :by(Departure { leg: Leg { minute: 69, .. }, .. })
}

test "with a change, the boat has to land ten minutes before the truck's last departure" {
  // The truck takes an hour from the school to the chapel, and the boat 30 minutes to the school.
  :by(found) = last_from(landing_village(), calm, islet) else panic("there's a way")
  expect (found.leg.minute, found.leg.arrives(), found.leg.bottleneck()) == (380, 410, none)
  expect found.onward is some(Leg { minute: 420, vehicle: :truck, .. })
}

test "of two equally late departures, room for everyone comes first, and then not changing" {
  // A boat that goes straight to the chapel has to leave when one that meets the truck does.
  var village = landing_village()
  village.routes.push(Route {
    id: 15,
    kind: :crossing,
    from: islet,
    to: chapel,
    limit: 50,
    minutes: 100,
  })

  expect last_from(village, calm, islet) is :by(Departure { onward: none, room: 10, .. })

  // Only the truck can reach a second shelter, which is as far away and has room for all 11.
  village.places.push(Place { ..village.place(chapel), id: 6, role: :shelter(11) })
  village.routes.push(Route { id: 16, kind: :road, from: school, to: 6, limit: 50, minutes: 60 })
  expect last_from(village, calm, islet) is :by(Departure { onward: some(_), room: 11, .. })

  village.place(chapel).set_capacity(11)
  expect last_from(village, calm, islet) is :by(Departure { onward: none, room: 11, .. })
}

// The vehicles and the shelters, one or two of each, that could serve a place on a calm day. `last`
// is the last minute at which a family could set out by them under the storm.
data Pairing { vehicles: List<Vehicle>, shelters: List<Place>, last: Int? }

// Each minute at which a vehicle from its base could set out between two places, with the soonest
// that it could then arrive. It's none if it couldn't even on a calm day.
fn runs(
  village: Village,
  hops: [model.Hop],
  vehicle: Vehicle,
  from: Int,
  to: Int,
) -> List<(Int, Int)>? {
  base = try village.setup(vehicle).base
  (ways_in, ways_out) = (model.ways(hops, base, from), model.ways(hops, from, to))
  if ways_in.is_empty() or ways_out.is_empty() { return none }
  comes = ways_in.map(way => model.follow(way, base, 0)).filter(it => it.has_arrived)
  ready = comes.map(it => it.minute + model.boarding).min() else model.day
  List
    .filled_by(model.day, minute => minute)
    .filter(minute => minute >= ready)
    .filter_map(minute => {
      stops = ways_out.map(way => model.follow(way, from, minute)).filter(it => it.has_arrived)
      some((minute, try stops.map(it => it.minute).min()))
    })
}

fn pairings(village: Village, weather: Weather, home: Int) -> List<Pairing> {
  hops = Vehicle.all.map(vehicle => model.hops_for(village, weather, vehicle))
  var all = List<Pairing>()
  for first in Vehicle.all {
    for stop in village.shelters() {
      times = runs(village, hops[Int(first)], first, home, stop.id) else continue
      if stop.role is :shelter(_) {
        all.push(Pairing { vehicles: [first], shelters: [stop], last: times.last()?.0 })
        continue
      }

      if village.place(home).role is not :neighborhood(_) { continue }
      for second in Vehicle.all.filter(it => [first, it].count(one => one == :truck) == 1) {
        for shelter in village.places.filter(it => it.role is :shelter(_)) {
          onward = runs(village, hops[Int(second)], second, stop.id, shelter.id) else continue
          last = times.last_where(run => onward.any(next => run.1 <= next.0 - model.boarding))
          all.push(Pairing { vehicles: [first, second], shelters: [stop, shelter], last: last?.0 })
        }
      }
    }
  }

  all
}

// Those whose vehicles and shelters all hold the largest family that any of them has the seats for.
fn large_enough(village: Village, planned: Roll, home: Place, all: [Pairing]) -> List<Pairing> {
  var largest = home.families().map(family => Int(family.size)).min() else 1
  for family in home.families() {
    if all.any(it => it.seats(village, family.size)) { largest = max(largest, family.size) }
  }

  all.filter(it => {
    it.seats(village, largest)
      and it.shelters.all(shelter => largest <= shelter.capacity())
      and it.has_room(planned, home, largest)
  })
}

fn Pairing.seats(self, village: Village, people: Int) -> Bool {
  @vehicles.all(vehicle => people <= village.setup(vehicle).seats)
}

fn Pairing.has_room(self, planned: Roll, home: Place, people: Int) -> Bool {
  shelter = @shelters[@shelters.size - 1]
  others = planned.households.filter(
    it => not home.families().has(it.family) and it.whereabouts == :sheltered(shelter.id)
  )
  people + others.sum(it => Int(it.family.size)) <= shelter.capacity()
}

// Of the latest pairings, those with room for everyone who can travel, and of those, the ones with
// no change. Either test is dropped if none passes it.
fn preferred(village: Village, planned: Roll, home: Place, usable: [Pairing]) -> List<Pairing> {
  last = usable.filter_map(it => it.last).max()
  latest = usable.filter(it => it.last == last)
  travelers = home.families().filter(family => usable.any(it => it.seats(village, family.size)))
  roomy = latest.filter(it => it.has_room(planned, home, travelers.sum(family => Int(family.size))))
  best = if roomy.is_empty() { latest } else { roomy }
  direct = best.filter(it => it.vehicles.size == 1)
  if direct.is_empty() { best } else { direct }
}

// Each neighborhood with those who are at home at 10:00, and each waiting shelter with the
// passengers of the trips that arrive there.
pub fn homes_of(village: Village, planned: Rehearsal) -> List<Place> {
  at_home = planned.roll_at(0).households.filter(it => it.whereabouts == :at_home)
  neighborhoods = village.neighborhoods().map(home => {
    families = at_home.filter(it => it.home == home.id).map(it => it.family)
    Place { ..home, role: :neighborhood(families) }
  })

  neighborhoods + village.waiting_shelters().map(stop => {
    arrivals =
      planned.journeys.filter(it => it.trip.shelter == stop.id and it.outcome is :completed)
    families = arrivals.flat_map(it => planned.passengers_of(it.trip.id))
    Place { ..stop, role: :neighborhood(families) }
  })
}

test "in villages with many ways, the last departure is what trying every minute and way gives" {
  set_time_limit(120s)
  var changes = Set<List<Vehicle>>()
  for seed in 0..sample_count {
    drill = sample_drill(seed)
    outlooks = outlook.outlooks(drill)
    under = outlooks[seed % outlooks.size]
    for home in homes_of(drill.village, outlooks[0].rehearsal) {
      all = pairings(drill.village, under.weather, home.id)
      usable = large_enough(drill.village, outlooks[0].rehearsal.at_end, home, all)
      last = usable.filter_map(it => it.last).max()
      match listed(under, home.id).timing {
        :by(found) => {
          legs = found.legs()
          expect found.leg.minute == last
          expect preferred(drill.village, outlooks[0].rehearsal.at_end, home, usable).any(it => {
            it.vehicles == legs.map(leg => leg.vehicle)
              and it.shelters.map(shelter => shelter.id) == legs.map(leg => leg.shelter)
          })

          if legs.size == 2 { changes.add(legs.map(leg => leg.vehicle)) }
        }
        :cut_off(_) => expect last is none and not usable.is_empty()
        :no_room(_) => expect usable.is_empty() and not all.is_empty()
        :no_route => expect all.is_empty()
      }
    }
  }

  // Some changed from each boat to the truck, and some from the truck to each boat.
  expect changes.size == 4
}

// The trip with the latest start that sets out just when a leg does, found by trying each start.
fn trip_on_time(village: Village, network: Network, home: Int, leg: Leg) -> Trip {
  List
      .filled_by(leg.minute, starts => starts)
      .filter_map(starts => {
        prompt = trip(leg.vehicle, clock.nearest(starts), home, leg.shelter)
        ready = try journey.follow_track(village, network, leg.vehicle, [prompt])[0].sets_out
        Trip { ..prompt, waits: try journey.Wait.of(leg.minute - ready) }
      })
      .last()
    else panic("no trip can set out then")
}

test "a last departure can be rehearsed, and says when a vehicle has to come early and wait" {
  set_time_limit(120s)
  for seed in 0..sample_count {
    drill = sample_drill(seed)
    outlooks = outlook.outlooks(drill)
    under = outlooks[seed % outlooks.size]
    for home in homes_of(drill.village, outlooks[0].rehearsal) {
      :by(found) = listed(under, home.id).timing else continue
      var trips = List<Trip>()
      for leg in found.legs() {
        planned =
          trip_on_time(drill.village, under.network, trips.last()?.shelter else home.id, leg)
        expect leg.comes_by == if planned.waits > 0 { some(Int(planned.starts)) } else { none }

        made = journey.follow_track(drill.village, under.network, leg.vehicle, [planned])[0]
        expect made.outcome is :completed and made.sets_out == leg.minute
        if trips.is_empty() and found.onward is not none { expect made.ends == leg.arrives() }
        trips.push(planned)
      }

      // The last load is the largest family that the vehicles hold, or one person if there's none.
      var village = copy drill.village
      size = home.families()
          .map(it => it.size)
          .filter(it => it <= found.course.seats(village))
          .max()
        else 1
      gone = village.place(home.id).families().filter(it => it.starts_in is not none)
      village.place(home.id).role = :neighborhood(gone + [Family { id: 999, name: "Last", size }])
      already = people_in(drill.village.already_sheltered())
      expect Rehearsal(village, under.network, trips).at_end.people_sheltered() == already + size

      for i in 0..trips.size {
        var late = copy trips
        late[i].waits += 1
        rehearsal = Rehearsal(village, under.network, late)
        expect rehearsal.at_end.people_sheltered() == already
        if i == trips.size - 1 {
          expect rehearsal.journey_of(late[i].id)?.outcome is not some(:completed)
        }
      }
    }
  }
}
