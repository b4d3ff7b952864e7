import ./clock { Minute }
import ./journey { trip }
import ./network { easterly, small_network }
import ./roll { Stopover }
import ./samples { sample_count, sample_drill }
import ./storm { Keyframe, storm_of }
import ./village { Route, chapel, islet, landing_village, names, school, shore, small_village }
import ./weather { Variation, Weather }

pub fn rehearse(trips: [Trip]) -> Rehearsal {
  Rehearsal(small_village(), small_network(easterly()), trips)
}

fn plights(rehearsal: Rehearsal) -> List<(Text, Plight)> {
  rehearsal.stranded().map(it => (Text(it.family.name), it.plight))
}

test "people are at home until the vehicle leaves, and aboard until it arrives" {
  rehearsal = rehearse([trip(:truck, 0, shore, school)])
  counts = [39, 40, 69, 70].map(minute => {
    now = rehearsal.roll_at(minute)
    (now.people_at_home(shore), now.people_aboard(:truck), now.people_inside(school))
  })

  expect counts == [(14, 0, 0), (5, 9, 0), (5, 9, 0), (5, 0, 9)]
}

test "each stranded family has its reason" {
  expect plights(rehearse([trip(:truck, 0, shore, school), trip(:first_boat, 30, islet, school)]))
    == [("Bato", :no_room), ("Diaz", :stuck_aboard(:first_boat)), ("Enad", :no_room)]
  expect plights(rehearse([trip(:first_boat, 200, islet, school)])) == [
    ("Abad", :no_trip), ("Bato", :no_trip), ("Cruz", :no_trip), ("Diaz", :trip_failed),
    ("Enad", :trip_failed),
  ]
}

test "a family that's still in a waiting shelter at dark is stranded" {
  trips = [trip(:first_boat, 0, islet, school), trip(:truck, 0, shore, chapel)]
  expect plights(Rehearsal(landing_village(), small_network(easterly()), trips))
    == [("Bato", :no_room), ("Diaz", :left_waiting(school)), ("Enad", :no_room)]
}

test "a pick-up takes those who had come when its boarding began, and the others miss it" {
  // The boat lands the Diazes at minute 70.
  results = [59, 60, 69, 70].map(starts => {
    pick_up = trip(:truck, starts, school, chapel)
    trips = [trip(:first_boat, 0, islet, school), pick_up]
    rehearsal = Rehearsal(landing_village(), small_network(easterly()), trips)
    (rehearsal.passengers_of(pick_up.id).size, rehearsal.latecomers_to(rehearsal.journeys[0]).size)
  })

  expect results == [(0, 0), (0, 1), (0, 1), (1, 0)]
}

test "of families that arrive in the same minute, those from the first boat board first" {
  var village = landing_village()
  village.routes.push(Route {
    id: 15,
    kind: :crossing,
    from: shore,
    to: school,
    limit: 300,
    minutes: 30,
  })

  village.setup(:second_boat).base = school

  // The Batos are listed before the Diazes, and both land at minute 70.
  pick_up = trip(:truck, 70, school, chapel)
  trips = [trip(:second_boat, 0, shore, school), trip(:first_boat, 0, islet, school), pick_up]
  network = Network(village, Weather(easterly(), Variation {}))
  expect names(Rehearsal(village, network, trips).passengers_of(pick_up.id)) == ["Diaz", "Bato"]
}

test "vehicles that set out in the same minute share the shelter's places" {
  var village = small_village()
  village.place(school).role = :shelter(14)
  trips = [
    trip(:first_boat, 0, islet, school),
    trip(:second_boat, 30, islet, school),
    trip(:truck, 0, shore, school),
  ]
  rehearsal = Rehearsal(village, small_network(easterly()), trips)
  expect rehearsal.journeys.all(it => it.sets_out == 40)
  expect rehearsal.journeys.map(it => rehearsal.passengers_of(it.trip.id).size) == [2, 1, 0]
  expect rehearsal.at_end.people_inside(school) == 13
}

test "places that are given up can be taken in the same minute" {
  var village = small_village()
  village.place(school).role = :shelter(9)

  // The boat is caught at minute 99, just as the truck sets out.
  trips = [trip(:first_boat, 30, islet, school), trip(:truck, 59, shore, school)]
  expect Rehearsal(village, small_network(easterly()), trips).at_end.people_inside(school) == 9
}

pub type Plan = List<(Vehicle, Minute, Bool)> where it.size <= 8

// Each vehicle's trips are ones that it could make on a calm day.
pub fn trips_of(plan: Plan) -> List<Trip> {
  List.filled_by(plan.size, id => {
    (vehicle, starts, is_to_chapel) = plan[id]
    home = if vehicle.is_boat { islet } else { shore }
    shelter = if is_to_chapel and not vehicle.is_boat { chapel } else { school }
    Trip { id, vehicle, starts, home, shelter }
  })
}

test "no vehicle is ever on a route in a wind that has reached its limit, or in two places" (
  plan: Plan,
  first: Keyframe,
  last: Keyframe,
  variation: Variation,
) {
  (village, weather) = (small_village(), Weather(storm_of([first, last]), variation))
  rehearsal = Rehearsal(village, Network(village, weather), trips_of(plan))
  for vehicle in Vehicle.all {
    var place = village.setup(vehicle).base, free_at = 0
    for made in rehearsal.journeys.filter(it => it.trip.vehicle == vehicle) {
      for stretch in made.fetching + made.carrying {
        expect stretch.link.from == place and stretch.enters >= max(free_at, made.trip.starts)
        (place, free_at) = (stretch.link.to, stretch.until)

        route = village.route(stretch.link.route)
        expect vehicle.can_use(route)
        for minute in stretch.enters..stretch.until {
          expect weather.wind_on(village.line_of(route), minute) < route.limit
        }
      }

      if made.outcome is :completed { expect place == made.trip.shelter }
    }
  }
}

test "everyone is somewhere at every minute, and only completed trips shelter anyone" (
  plan: Plan,
  minute: Minute,
) {
  rehearsal = rehearse(trips_of(plan))
  now = rehearsal.roll_at(minute)
  arrived = rehearsal.journeys.filter(it => it.outcome is :completed and it.ends <= minute)
  inside = now.people_inside(school) + now.people_inside(chapel)
  aboard = Vehicle.all.sum(vehicle => now.people_aboard(vehicle))

  expect now.people_at_home(shore) + now.people_at_home(islet) + aboard + inside == 25
  expect inside == arrived.sum(it => village.people_in(rehearsal.passengers_of(it.trip.id)))
  expect rehearsal.roll_at(clock.length).households == rehearsal.at_end.households
}

// A plain model of who moves where, which keeps count of each shelter's places as it goes.
data Tally {
  households: List<Household>,
  places_left: Map<Int, Int>,
  // Each trip's passengers, by their positions in `households`.
  riders: Map<Int, List<Int>> = Map(),
  // Each waiting shelter has a line, which families join as they arrive.
  lines: Map<Int, List<Int>> = Map(),
}

fn tally_of(village: Village) -> Tally {
  var tally = Tally { households: [], places_left: Map() }
  for place in village.places {
    tally.places_left[place.id] = place.capacity()
    if place.role is :waiting_shelter(_) { tally.lines[place.id] = [] }
    for family in place.families() {
      tally.households.push(Household { family, home: place.id, whereabouts: :at_home })
    }
  }

  for edit household in tally.households {
    shelter = household.family.starts_in else continue
    household.whereabouts = :sheltered(shelter)
    tally.places_left[shelter] -= household.family.size
  }

  tally
}

fn Tally.set_out(edit self, planned: Trip, seats: Int, minute: Int) {
  var seats_left = seats
  for i in copy (@lines.get(planned.home) else List.filled_by(@households.size, it => it)) {
    household = copy @households[i]
    size = household.family.size
    is_there = if household.stopover is some(came) {
      household.whereabouts == :waiting(planned.home) and came.minute + 10 <= minute
    } else {
      household.home == planned.home and household.whereabouts == :at_home
    }

    if not is_there or size > seats_left or size > @places_left[planned.shelter] { continue }
    seats_left -= size
    @places_left[planned.shelter] -= size
    if @lines.has(planned.home) { @places_left[planned.home] += size }
    @households[i].whereabouts = :riding(planned.vehicle, planned.shelter)
    @riders.get_or_insert(planned.id, []).push(i)
  }
}

fn Tally.finish(edit self, made: Journey) {
  (shelter, vehicle) = (made.trip.shelter, made.trip.vehicle)
  for i in copy (@riders.get(made.trip.id) else []) {
    if made.outcome is not :completed {
      @households[i].whereabouts = :stuck(vehicle)
      @places_left[shelter] += @households[i].family.size
    } else if @lines.has(shelter) {
      @households[i].whereabouts = :waiting(shelter)
      @households[i].stopover = Stopover { shelter, minute: made.ends, vehicle }
      @lines[shelter].push(i)
    } else {
      @households[i].whereabouts = :sheltered(shelter)
    }
  }
}

// The reason that the page should give for a family, which is none if it's safe.
fn reason_for(household: Household, journeys: [Journey]) -> Plight? {
  visits = journeys.count(it => it.trip.home == household.home)
  loads = journeys.count(it => it.trip.home == household.home and it.sets_out is not none)
  match household.whereabouts {
    :sheltered(_) => none
    :stuck(vehicle) => :stuck_aboard(vehicle)
    :waiting(shelter) => :left_waiting(shelter)
    :riding(_, _) => panic("every trip is over")
    :at_home if visits == 0 => :no_trip
    :at_home => if loads < visits { :trip_failed } else { :no_room }
  }
}

test "in villages with many ways, each family is where a plain tally has it, minute by minute" {
  set_time_limit(120s)
  var seen = Set<Plight?>(), changes = 0, misses = 0
  for seed in 0..sample_count {
    drill = sample_drill(seed)
    network = Network(drill.village, Weather(drill.storm, drill.worse))
    rehearsal = Rehearsal(drill.village, network, drill.trips)
    journeys = rehearsal.journeys
    expect journeys.map(it => it.trip).sorted_by(it => it.id) == drill.trips

    var tally = tally_of(drill.village)
    for minute in 0..=clock.length {
      for made in journeys.filter(it => it.ends == minute) { tally.finish(made) }
      for is_pick_up in [true, false] {
        for made in journeys.filter(it => it.sets_out == minute) {
          if tally.lines.has(made.trip.home) != is_pick_up { continue }
          tally.set_out(made.trip, drill.village.setup(made.trip.vehicle).seats, minute)
          late = (tally.lines.get(made.trip.home) else [])
            .map(i => tally.households[i])
            .filter(it => it.stopover is some(came) and came.minute + 10 > minute)
          expect rehearsal.latecomers_to(made) == late.map(it => it.family)
          misses += late.size
        }
      }

      expect rehearsal.roll_at(minute).households == tally.households
    }

    expect rehearsal.at_end.households == tally.households
    for planned in drill.trips {
      riders = tally.riders.get(planned.id) else []
      expect rehearsal.passengers_of(planned.id) == riders.map(i => tally.households[i].family)
    }

    expect rehearsal.stranded() == tally.households.filter_map(it => {
      Stranded { family: it.family, home: it.home, plight: try reason_for(it, journeys) }
    })

    for household in tally.households {
      reason = reason_for(household, journeys)
      seen.add(if reason is some(:left_waiting(_)) { :left_waiting(0) } else { reason })
      if household.stopover is not none and reason is none { changes += 1 }
    }
  }

  // Some family was safe, and some had each reason, including each of the three vehicles.
  expect seen.size == 8
  expect changes > 100 and misses > 10
}
