// The suggested plan. Its trips are judged by the same rehearsal as anyone's.
import ./clock
import ./course { in_reach }
import ./drill { Drill }
import ./journey { Trip, Wait, boarding_minutes }
import ./network { Network }
import ./outlook { Outlook, Trial }
import ./rehearsal { Rehearsal }
import ./village { Place, Vehicle, Village, people_in }

// A plan for the whole village, or none if it would be no better than the drill's own.
pub fn better_plan(drill: Drill) -> List<Trip>? {
  storms = outlook.outlooks(Drill { ..drill, trips: [] })
  direct = storms.map(it => plan_for(drill, it, [], []))

  // Changes are tried both after the direct trips and among them. A plan with none wins a tie.
  var plans = copy direct
  stops = drill.village.waiting_shelters()
  if not stops.is_empty() {
    for i, under in storms {
      plans += [plan_for(drill, under, direct[i], stops), plan_for(drill, under, [], stops)]
    }

    // A plan for a worse storm may run early as drawn, and miss a connection.
    as_drawn = outlook.as_drawn_in(storms).network
    plans.retain(trips => takes_everyone_on(Rehearsal(drill.village, as_drawn, trips)))
  }

  best = try plans.min_by(trips => score(stranded_by(drill, trips)))
  if score(stranded_by(drill, best)) < score(stranded_by(drill, drill.trips)) { best } else { none }
}

// Everyone who's brought to a waiting shelter reaches an ordinary one.
fn takes_everyone_on(rehearsal: Rehearsal) -> Bool {
  rehearsal.at_end.households.all(it => it.stopover is none or it.is_sheltered())
}

fn stranded_by(drill: Drill, trips: [Trip]) -> List<Int> {
  outlook.outlooks(Drill { ..drill, trips }).map(it => it.people_stranded())
}

// The storm as it's drawn counts first, and the worse ones settle a tie.
fn score(stranded: [Int]) -> (Int, Int) { (stranded[Int(Trial.as_drawn)], stranded.sum()) }

// A plan as far as it has got, and how it goes under the storm that it's for.
data Draft { trips: List<Trip>, rehearsal: Rehearsal }

// A draft with more trips. The first of those takes `people`, and the last ends at `ends`.
data Step { draft: Draft, people: Int, ends: Int }

// Empties the neighborhoods in the order of their last departures, each as early as it can. It adds
// to `trips`, and may change vehicles at the waiting shelters `stops`.
fn plan_for(drill: Drill, under: Outlook, trips: [Trip], stops: [Place]) -> List<Trip> {
  var draft = Draft { trips, rehearsal: Rehearsal(drill.village, under.network, trips) }
  for home in under.by_urgency(drill.village.neighborhoods()) {
    while soonest_load(drill, under.network, draft, home.id, stops) is some(step) {
      draft = step.draft
    }
  }

  draft.trips
}

fn unused_id(drill: Drill, proposed: [Trip]) -> Int {
  Drill { ..drill, trips: drill.trips + proposed }.next_id()
}

// The trips to put at the ends of the tracks that would bring more of these people in soonest.
fn soonest_load(drill: Drill, network: Network, before: Draft, home: Int, stops: [Place]) -> Step? {
  var options = next_trips(drill, network, before, home, drill.village.ordinary_shelters())
  for stop in stops {
    options += landings_at(drill, network, before, home, stop)
      .filter_map(landing => taken_on(drill, network, landing, stop.id))
  }

  soonest(before, options.filter(it => {
    // It mustn't take places that an earlier choice was counting on.
    gain(before, it.draft) >= it.people and takes_everyone_on(it.draft.rehearsal)
  }))
}

// Each trip that could bring a load to a waiting shelter. It's tried at once, and again after the
// pick-ups that are already planned have left, when the shelter may have more room.
fn landings_at(
  drill: Drill,
  network: Network,
  before: Draft,
  home: Int,
  stop: Place,
) -> List<Step> {
  at_once = next_trips(drill, network, before, home, [copy stop])
  pick_ups = before.rehearsal.journeys.filter(it => it.trip.home == stop.id)
  last_leaves = pick_ups.filter_map(it => it.sets_out).max() else return at_once
  at_once + next_trips(drill, network, before, home, [copy stop], not_before: last_leaves)
}

// A landing with the pick-ups that take its load on. If there's no time for another pick-up, the
// last one is planned again, since it may be able to wait for this load.
fn taken_on(drill: Drill, network: Network, landing: Step, stop: Int) -> Step? {
  if with_pick_ups(drill, network, landing, stop) is some(step) { return step }
  reopened = try without_last_pick_up(drill.village, network, landing, stop)
  with_pick_ups(drill, network, reopened, stop)
}

fn soonest(before: Draft, options: [Step]) -> Step? {
  options.min_by(it => (it.ends, -gain(before, it.draft)))
}

fn gain(before: Draft, after: Draft) -> Int {
  after.rehearsal.at_end.people_sheltered() - before.rehearsal.at_end.people_sheltered()
}

// It's none unless the last pick-up from this shelter ends its vehicle's track.
fn without_last_pick_up(village: Village, network: Network, landing: Step, stop: Int) -> Step? {
  var trips = copy landing.draft.trips
  index = try trips.find_last_where(it => it.home == stop)
  vehicle = trips.remove(index).vehicle
  if trips[index..].any(it => it.vehicle == vehicle) { return none }
  rehearsal = Rehearsal(village, network, trips)
  Step { draft: Draft { trips, rehearsal }, people: landing.people, ends: landing.ends }
}

// Adds pick-ups until nobody is left at a waiting shelter. It's none if that can't be done.
fn with_pick_ups(drill: Drill, network: Network, landing: Step, stop: Int) -> Step? {
  var step = copy landing
  loop {
    left = step.draft.rehearsal.at_end.households.filter(it => it.whereabouts == :waiting(stop))
    last_arrival = left.filter_map(it => it.stopover?.minute).max() else return step
    options = next_trips(
      drill,
      network,
      step.draft,
      stop,
      drill.village.ordinary_shelters(),
      not_before: last_arrival + boarding_minutes,
    )
    pick_up = try soonest(step.draft, options.filter(it => gain(step.draft, it.draft) > 0))
    step = Step { ..pick_up, people: landing.people }
  }
}

// Each trip that could go at the end of a track, and take someone from a place to one of these
// shelters. If it would set out before the minute `not_before`, it waits until then.
fn next_trips(
  drill: Drill,
  network: Network,
  before: Draft,
  from: Int,
  shelters: [Place],
  not_before: Int = 0,
) -> List<Step> {
  (village, id) = (drill.village, unused_id(drill, before.trips))
  Vehicle.all.flat_map(vehicle => {
    free_at = before.rehearsal.journeys.last_where(it => it.trip.vehicle == vehicle)?.ends else 0
    in_reach(village, network, vehicle, from, shelters).filter_map(shelter => {
      prompt = Trip { id, vehicle, starts: clock.nearest(free_at), home: from, shelter: shelter.id }
      made =
        try journey.follow_track(village, network, vehicle, copy before.trips + [prompt]).last()
      waits = try Wait.of(max(not_before - (try made.sets_out), 0))

      trips = before.trips + [Trip { ..prompt, waits }]
      rehearsal = Rehearsal(village, network, trips)
      (ends, people) = ((try rehearsal.journey_of(id)).ends, people_in(rehearsal.passengers_of(id)))
      if people == 0 { return none }
      some(Step { ends, people, draft: Draft { trips, rehearsal } })
    })
  })
}
