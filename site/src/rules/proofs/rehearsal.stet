// The proof that each family is where one of its own trips has put it. An arrival lands whoever is
// aboard the vehicle, so it rests on the events being in order, and on one trip ending before the
// vehicle's next sets out.
part of rehearsal

spec fn boarding_of(made: Journey, sets_out: Int) -> Event {
  Event { minute: sets_out, happening: :boarding, trip: made.trip }
}

spec fn ending_of(made: Journey) -> Event {
  happening: Happening = if made.outcome is :completed { :arrival } else { :stranding }
  Event { minute: made.ends, happening, trip: made.trip }
}

spec fn is_event_of(made: Journey, event: Event) -> Bool {
  made.sets_out is some(minute) and (event == boarding_of(made, minute) or event == ending_of(made))
}

spec fn are_events_of(journeys: [Journey], events: [Event]) -> Bool {
  (every event in events {
    any made in journeys { is_event_of(made, event) }
  })
    and (every made in journeys { made.sets_out is none or events.has(ending_of(made)) })
    and every later in 0..events.size {
      every earlier in 0..later { events[earlier].minute <= events[later].minute }
    }
}

spec fn are_apart(one: Journey, other: Journey) -> Bool {
  one == other
    or one.trip.vehicle != other.trip.vehicle
    or one.ends <= other.starts
    or other.ends <= one.starts
}

spec fn take_turns(journeys: [Journey]) -> Bool {
  every one in journeys {
    every other in journeys { are_apart(one, other) }
  }
}

spec fn is_timetable(journeys: [Journey], events: [Event]) -> Bool {
  are_events_of(journeys, events)
    and take_turns(journeys)
    and every made in journeys { is_in_order(made) and made.trip.home != made.trip.shelter }
}

// What an event may do to one family.
spec fn is_moved(event: Event, before: Household, after: Household) -> Bool {
  trip = event.trip
  rides = Household { ..before, whereabouts: :riding(trip.vehicle, trip.shelter) }
  match (event.happening, before.whereabouts) {
    (:boarding, :at_home) if before.home == trip.home and before.stopover is none =>
      after == before or after == rides
    (:boarding, :waiting(_))
      if before.stopover is some(stopover)
        and stopover.shelter == trip.home
        and stopover.minute + boarding_minutes <= event.minute => after == before or after == rides
    (:arrival, :riding(vehicle, shelter)) if vehicle == trip.vehicle => after
        == Household { ..before, whereabouts: :sheltered(shelter) }
      or (before.stopover is none
        and after == Household {
          ..before,
          whereabouts: :waiting(shelter),
          stopover: Stopover { shelter, minute: event.minute, vehicle },
        })
    (:stranding, :riding(vehicle, _)) if vehicle == trip.vehicle => after
      == Household { ..before, whereabouts: :stuck(vehicle) }
    else => after == before
  }
}

spec fn is_played(event: Event, before: Roll, after: Roll) -> Bool {
  is_same_roll(before, after)
    and every i, household in after.households { is_moved(event, before.households[i], household) }
}

// This is `accounts_for`, once `done` events have been played, which may be partway through a
// minute.
spec fn explains(made: Journey, events: [Event], done: Int, household: Household) -> Bool {
  sets_out = made.sets_out else return false
  if not (0 < done <= events.size) { return false }
  now = events[done - 1].minute
  if household.whereabouts is :riding(_, _) {
    accounts_for(made, household, sets_out)
      and sets_out <= now
      and events[done..].has(ending_of(made))
  } else {
    accounts_for(made, household, now)
  }
}

spec fn is_explained(
  journeys: [Journey],
  events: [Event],
  done: Int,
  household: Household,
) -> Bool {
  has_real_stopover(journeys, household)
    and (is_where_it_started(household)
      or any made in journeys { explains(made, events, done, household) })
}

spec fn are_explained(journeys: [Journey], events: [Event], done: Int, roll: Roll) -> Bool {
  every household in roll.households { is_explained(journeys, events, done, household) }
}

proof fn stay_explained(
  journeys: [Journey],
  events: [Event],
  done: Int,
  before: Roll,
  after: Roll,
) {
  require is_timetable(journeys, events) and 0 <= done < events.size
  require are_explained(journeys, events, done, before) and is_played(events[done], before, after)
  claim are_explained(journeys, events, done + 1, after)

  // Each family can be taken by itself.
  prove every i, household in after.households {
    is_explained(journeys, events, done + 1, household)
  } by {
    stays_explained(journeys, events, done, before.households[i], household)
  }
}

proof fn stays_explained(
  journeys: [Journey],
  events: [Event],
  done: Int,
  before: Household,
  after: Household,
) {
  require is_timetable(journeys, events) and 0 <= done < events.size
  require is_explained(journeys, events, done, before) and is_moved(events[done], before, after)
  claim is_explained(journeys, events, done + 1, after)

  if journeys.first_where(made => is_event_of(made, events[done])) is some(current) {
    if events[done].happening == :boarding and after != before {
      // If the family boards, it boards the trip whose event this is.
      prove explains(current, events, done + 1, after)
    } else if journeys.first_where(made => explains(made, events, done, before)) is some(carrier) {
      // A vehicle's trips don't overlap, so only the end of the family's own trip can move it.
      prove are_apart(current, carrier)
      prove explains(carrier, events, done + 1, after)
    }
  }
}
