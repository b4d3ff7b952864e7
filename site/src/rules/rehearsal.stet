// A whole drill played through under one storm: every vehicle's trips, and who's on each of them.
import ./journey { Journey, Trip }
import ./network { Network }
import ./roll { Household, Roll }
import ./village { Family, Vehicle, Village }

// Within a minute these happen in this order, so places that are given up can be taken at once.
type Happening = stranding | arrival | boarding

data Event { minute: Int, happening: Happening, trip: Trip }

pub type Rehearsal {
  pub readonly journeys: List<Journey>,
  pub readonly at_end: Roll,
  at_start: Roll,
  events: List<Event>,
  passengers: Map<Int, List<Family>>,
}

pub fn Rehearsal.new(village: Village, network: Network, trips: [Trip]) -> Rehearsal {
  journeys = Vehicle.all.flat_map(vehicle => journey.follow_track(village, network, vehicle, trips))
  events = journeys.flat_map(events_of).sorted_by(event => (event.minute, Int(event.happening)))
  at_start = Roll(village)

  var at_end = copy at_start, passengers = Map<Int, List<Family>>()
  for event in events {
    boarded = apply(edit at_end, event)
    if event.happening == :boarding { passengers[event.trip.id] = boarded }
  }

  Rehearsal { journeys, at_end, at_start, events, passengers }
}

fn events_of(journey: Journey) -> List<Event> {
  // Nobody reaches a shelter on a trip that fails.
  claim result.any(event => event.happening == :arrival)
    == (journey.outcome is :completed and journey.sets_out is not none)

  sets_out = journey.sets_out else return []
  ending: Happening = if journey.outcome is :completed { :arrival } else { :stranding }
  [
    Event { minute: sets_out, happening: :boarding, trip: journey.trip },
    Event { minute: journey.ends, happening: ending, trip: journey.trip },
  ]
}

// Returns the families that boarded.
fn apply(edit roll: Roll, event: Event) -> List<Family> {
  trip = event.trip
  match event.happening {
    :boarding => return roll.board(trip.vehicle, trip.home, trip.shelter)
    :arrival => roll.arrive(trip.vehicle)
    :stranding => roll.strand(trip.vehicle)
  }

  []
}

pub fn Rehearsal.roll_at(self, minute: Int) -> Roll {
  var now = copy @at_start
  for event in @events {
    if event.minute <= minute { _ = apply(edit now, event) }
  }

  now
}

pub fn Rehearsal.journey_of(self, trip: Int) -> read Journey? {
  @journeys.first_where(it => it.trip.id == trip)
}

pub fn Rehearsal.passengers_of(self, trip: Int) -> List<Family> { @passengers.get(trip) else [] }

// Why a family isn't in a shelter when the drill ends.
pub type Plight = stuck_aboard(Vehicle) | no_trip | trip_failed | no_room

pub data Stranded { family: Family, home: Int, plight: Plight }

pub fn Rehearsal.stranded(self) -> List<Stranded> {
  // It lists every family that isn't in a shelter, once, and no other.
  claim result.map(it => it.family)
    == @at_end.households.filter(it => not it.is_sheltered()).map(it => it.family)

  @at_end.households.filter(it => not it.is_sheltered()).map(household => {
    Stranded { family: household.family, home: household.home, plight: @plight_of(household) }
  })
}

fn Rehearsal.plight_of(self, household: Household) -> Plight {
  if household.whereabouts is :stuck(vehicle) { return :stuck_aboard(vehicle) }
  visits = @journeys.filter(it => it.trip.home == household.home)
  if visits.is_empty() { return :no_trip }
  if visits.any(it => it.sets_out is none) { :trip_failed } else { :no_room }
}
