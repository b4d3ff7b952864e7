// Proposes trips, which are then judged by the same rehearsal as anyone's.
import ./clock { Minute }
import ./course
import ./drill { Drill }
import ./journey { Trip }
import ./network { Network }
import ./outlook { Outlook }
import ./rehearsal { Rehearsal }
import ./village { Place, Vehicle, Village, people_in }

// A plan for the whole village, or none if it would be no better than the drill's own.
pub fn better_plan(drill: Drill) -> List<Trip>? {
  plans = outlook.outlooks(Drill { ..drill, trips: [] }).map(it => plan_for(drill, it))
  best = try plans.min_by(trips => score(stranded_by(drill, trips)))
  if score(stranded_by(drill, best)) < score(stranded_by(drill, drill.trips)) { best } else { none }
}

fn stranded_by(drill: Drill, trips: [Trip]) -> List<Int> {
  outlook.outlooks(Drill { ..drill, trips }).map(it => it.people_stranded())
}

// The storm as it's drawn counts first, and the worse ones settle a tie.
fn score(stranded: [Int]) -> (Int, Int) { (stranded[0], stranded.sum()) }

// Empties the neighborhoods in the order of their last departures, each as early as it can.
fn plan_for(drill: Drill, under: Outlook) -> List<Trip> {
  var trips = List<Trip>()
  for home in under.by_urgency(drill.village.neighborhoods()) {
    while soonest_trip(drill.village, under, trips, home.id, unused_id(drill, trips))
        is some(trip) {
      trips.push(trip)
    }
  }

  trips
}

fn unused_id(drill: Drill, proposed: [Trip]) -> Int {
  Drill { ..drill, trips: drill.trips + proposed }.next_id()
}

// The trip to put at the end of some track that would bring more of these people in soonest.
fn soonest_trip(village: Village, under: Outlook, trips: [Trip], home: Int, id: Int) -> Trip? {
  before = Rehearsal(village, under.network, trips)
  options = Vehicle.all.flat_map(vehicle => {
    free_at = before.journeys.last_where(it => it.trip.vehicle == vehicle)?.ends else 0
    shelters_in_reach(village, under.network, vehicle, home).filter_map(shelter => {
      trip = Trip { id, vehicle, starts: clock.nearest(free_at), home, shelter: shelter.id }
      after = Rehearsal(village, under.network, trips + [trip])
      gain = after.at_end.people_sheltered() - before.at_end.people_sheltered()

      // It mustn't take places that an earlier choice was counting on.
      if gain <= 0 or gain < people_in(after.passengers_of(id)) { return none }
      some(((try after.journey_of(id)).ends, -gain, trip))
    })
  })

  (try options.min_by(option => (option.0, option.1))).2
}

fn shelters_in_reach(
  village: Village,
  network: Network,
  vehicle: Vehicle,
  home: Int,
) -> List<Place> {
  course.in_reach(village, network, vehicle, home, village.ordinary_shelters())
}

// A first guess at a trip that someone is adding: from the most urgent neighborhood that still has
// people at home, to the nearest shelter with room. It's none if the vehicle has nowhere to go.
pub fn likely_trip(village: Village, under: Outlook, vehicle: Vehicle, starts: Minute) -> Trip? {
  at_end = under.rehearsal.at_end
  homes = under.by_urgency(village.neighborhoods()).filter(home => {
    not shelters_in_reach(village, under.network, vehicle, home.id).is_empty()
  })

  home = try homes.min_by(it => at_end.people_at_home(it.id) == 0)
  waiting = at_end.households.filter(it => it.home == home.id and not it.is_sheltered())
  smallest = waiting.map(it => Int(it.family.size)).min() else 1
  shelter = try shelters_in_reach(village, under.network, vehicle, home.id).min_by(it => {
    is_full = at_end.people_inside(it.id) + smallest > it.capacity()
    (is_full, under.network.usual_minutes(vehicle, home.id, it.id) else 0)
  })

  Trip { id: 0, vehicle, starts, home: home.id, shelter: shelter.id }
}
