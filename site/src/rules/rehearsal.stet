// A whole drill played through under one storm: every vehicle's trips, and who's on each of them.
import ./clock
import ./journey { Journey, Trip, boarding_minutes, is_fair_track, is_in_order, keeps_to }
import ./network { Network }
import ./roll { Household, Roll, Stopover, is_where_it_started, lives_in, same_families }
import ./village { Family, Vehicle, Village }

part proofs/rehearsal

// Within a minute these happen in this order, so places that are given up can be taken at once.
type Happening = stranding | arrival | boarding

data Event { minute: Int, happening: Happening, trip: Trip }

pub type Rehearsal {
  pub readonly journeys: List<Journey>,
  pub readonly at_end: Roll,
  at_start: Roll,
  events: List<Event>,
  passengers: Map<Int, List<Family>>,
}
  // When the drill ends, each family is where it started, or where one of its trips has left it.
  claim are_accounted_for(@journeys, @at_end, clock.length)
  // The rest is what it takes to play the drill back to any minute.
  claim every household in @at_start.households { is_where_it_started(household) }
  claim is_same_roll(@at_start, @at_end)
  claim is_timetable(@journeys, @events)

// Whether this journey came to where the family last was, and has put it where it is at this
// minute.
pub spec fn accounts_for(made: Journey, household: Household, minute: Int) -> Bool {
  sets_out = made.sets_out else return false
  match household.whereabouts {
    :at_home => false
    :waiting(_) => has_brought(made, household) and made.ends <= minute
    :riding(vehicle, shelter) => came_for(made, household)
      and vehicle == made.trip.vehicle
      and shelter == made.trip.shelter
      and sets_out <= minute < made.ends
    :stuck(vehicle) => came_for(made, household)
      and vehicle == made.trip.vehicle
      and made.outcome is :caught(_)
      and made.ends <= minute
    :sheltered(shelter) => came_for(made, household)
      and shelter == made.trip.shelter
      and made.outcome is :completed
      and made.ends <= minute
  }
}

// It came to the family's home, or to its waiting shelter, and began to board once it was there.
spec fn came_for(made: Journey, household: Household) -> Bool {
  stopover = household.stopover else return made.trip.home == household.home
  made.trip.home == stopover.shelter
    and made.sets_out is some(minute)
    and stopover.minute + boarding_minutes <= minute
}

// It went from the family's home to its waiting shelter, and arrived just when the roll says.
spec fn has_brought(made: Journey, household: Household) -> Bool {
  made.trip.home == household.home
    and made.outcome is :completed
    and household.stopover
      == Stopover { shelter: made.trip.shelter, minute: made.ends, vehicle: made.trip.vehicle }
}

spec fn has_real_stopover(journeys: [Journey], household: Household) -> Bool {
  household.stopover is none or any made in journeys { has_brought(made, household) }
}

spec fn are_accounted_for(journeys: [Journey], roll: Roll, minute: Int) -> Bool {
  every household in roll.households {
    has_real_stopover(journeys, household)
      and (is_where_it_started(household)
        or any made in journeys { accounts_for(made, household, minute) })
  }
}

// They have the same families, and the same limits.
spec fn is_same_roll(one: Roll, other: Roll) -> Bool {
  same_families(one.households, other.households) and identical(one.village, other.village)
}

// The journeys are the plan's trips, each made once and by the brief's rule.
pub spec fn are_fair(
  village: Village,
  network: Network,
  trips: [Trip],
  journeys: [Journey],
) -> Bool {
  every vehicle: Vehicle { is_track_of(village, network, trips, journeys, vehicle) }
}

spec fn is_track_of(
  village: Village,
  network: Network,
  trips: [Trip],
  journeys: [Journey],
  vehicle: Vehicle,
) -> Bool {
  track = journeys.filter(it => it.trip.vehicle == vehicle)
  is_permutation(track.map(it => it.trip), trips.filter(it => it.vehicle == vehicle))
    and is_fair_track(network.links_for(vehicle), village.setup(vehicle).base, track)
}

// The roll has each of the village's families once, in its own neighborhood, and the village's
// limits.
pub spec fn is_roll_of(village: Village, roll: Roll) -> Bool {
  roll.households.map(it => it.family) == village.places.flat_map(it => it.families())
    and (every household in roll.households { lives_in(village, household) })
    and identical(roll.village, village)
}

pub fn Rehearsal.new(village: Village, network: Network, trips: [Trip]) -> Rehearsal {
  // A drill can't hold such a trip, whose passengers would arrive before they had boarded.
  require trips.all(trip => trip.home != trip.shelter)

  claim are_fair(village, network, trips, result.journeys)
  claim every made in result.journeys { keeps_to(network.links_for(made.trip.vehicle), made) }
  claim is_roll_of(village, result.at_end)

  journeys = follow_tracks(village, network, trips)
  events = timetable(village, journeys)
  at_start = Roll(village)

  var at_end = copy at_start, passengers = Map<Int, List<Family>>()
  for i, event in events {
    invariant is_same_roll(at_start, at_end) and are_explained(journeys, events, i, at_end)

    spec before = at_end
    boarded = apply(edit at_end, event)
    proof stay_explained(journeys, events, i, before, at_end)
    if event.happening == :boarding { passengers[event.trip.id] = boarded }
  }

  Rehearsal { journeys, at_end, at_start, events, passengers }
}

fn follow_tracks(village: Village, network: Network, trips: [Trip]) -> List<Journey> {
  claim are_fair(village, network, trips, result) and take_turns(result)
  claim every made in result {
    trips.has(made.trip)
      and is_in_order(made)
      and keeps_to(network.links_for(made.trip.vehicle), made)
  }

  var journeys = List<Journey>()
  for done, vehicle in Vehicle.all {
    invariant every made in journeys { Int(made.trip.vehicle) < done }
    invariant every other: Vehicle {
      Int(other) >= done or is_track_of(village, network, trips, journeys, other)
    }

    track = journey.follow_track(village, network, vehicle, trips)

    prove every other: Vehicle {
      (journeys + track).filter(it => it.trip.vehicle == other)
        == if other == vehicle { track } else { journeys.filter(it => it.trip.vehicle == other) }
    }

    journeys += track
  }

  journeys
}

fn timetable(village: Village, journeys: [Journey]) -> List<Event> {
  claim are_events_of(journeys, result)

  // Pick-ups at waiting shelters come before those at homes, which can then take the places freed.
  journeys.flat_map(events_of).sorted_by(
    event => (event.minute, Int(event.happening), not village.is_for_waiting(event.trip.home))
  )
}

fn events_of(journey: Journey) -> List<Event> {
  // Nobody reaches a shelter on a trip that fails.
  claim result.any(event => event.happening == :arrival)
    == (journey.outcome is :completed and journey.sets_out is not none)

  claim result
    == if journey.sets_out is some(minute) {
      [boarding_of(journey, minute), ending_of(journey)]
    } else {
      []
    }

  sets_out = journey.sets_out else return []
  ending: Happening = if journey.outcome is :completed { :arrival } else { :stranding }
  [
    Event { minute: sets_out, happening: :boarding, trip: journey.trip },
    Event { minute: journey.ends, happening: ending, trip: journey.trip },
  ]
}

// Returns the families that boarded.
fn apply(edit roll: Roll, event: Event) -> List<Family> {
  claim is_played(event, old roll, roll)

  trip = event.trip
  match event.happening {
    :boarding if roll.village.is_for_waiting(trip.home) =>
      return roll.pick_up(trip.vehicle, trip.home, trip.shelter, event.minute - boarding_minutes)
    :boarding => return roll.board(trip.vehicle, trip.home, trip.shelter)
    :arrival => roll.arrive(trip.vehicle, event.minute)
    :stranding => roll.strand(trip.vehicle)
  }

  []
}

pub fn Rehearsal.roll_at(self, minute: Int) -> Roll {
  claim is_same_roll(@at_end, result) and are_accounted_for(@journeys, result, minute)

  var now = copy @at_start
  due = @events.partition_point(event => event.minute <= minute)
  for i in 0..due {
    // The events that have been played so far explain where each family is.
    invariant is_same_roll(@at_start, now) and are_explained(@journeys, @events, i, now)

    spec before = now
    _ = apply(edit now, @events[i])
    proof stay_explained(@journeys, @events, i, before, now)
  }

  now
}

pub fn Rehearsal.journey_of(self, trip: Int) -> read Journey? {
  @journeys.first_where(it => it.trip.id == trip)
}

pub fn Rehearsal.passengers_of(self, trip: Int) -> List<Family> { @passengers.get(trip) else [] }

// A trip that arrives empty brings nobody, though it hasn't failed.
pub fn Rehearsal.brings_anyone(self, made: Journey) -> Bool {
  made.outcome is :completed
    and @passengers.get(made.trip.id) is some(aboard)
    and not aboard.is_empty()
}

// The families that come to a waiting shelter while this trip is boarding there, and so miss it.
pub fn Rehearsal.latecomers_to(self, made: Journey) -> List<Family> {
  sets_out = made.sets_out else return []
  @at_end.arrivals_at(made.trip.home, sets_out - boarding_minutes + 1, sets_out)
}

// Why a family isn't in an ordinary shelter when the drill ends.
pub type Plight =
  | stuck_aboard(Vehicle)
  | left_waiting(shelter: Int)
  | no_trip
  | trip_failed
  | no_room

pub data Stranded { family: Family, home: Int, plight: Plight }

pub fn Rehearsal.stranded(self) -> List<Stranded> {
  // It lists every family that isn't in an ordinary shelter, once and with its own neighborhood,
  // and no other.
  claim result.map(it => (it.family, it.home))
    == @at_end.households
      .filter(it => it.whereabouts is not :sheltered(_))
      .map(it => (it.family, it.home))

  claim every it in result { it.family.starts_in is none }

  @at_end.households.filter(it => not it.is_sheltered()).map(household => {
    Stranded { family: household.family, home: household.home, plight: @plight_of(household) }
  })
}

fn Rehearsal.plight_of(self, household: Household) -> Plight {
  if household.whereabouts is :stuck(vehicle) { return :stuck_aboard(vehicle) }
  if household.whereabouts is :waiting(shelter) { return :left_waiting(shelter) }
  visits = @journeys.filter(it => it.trip.home == household.home)
  if visits.is_empty() { return :no_trip }
  if visits.any(it => it.sets_out is none) { :trip_failed } else { :no_room }
}
