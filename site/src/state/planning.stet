// Changes to the plan of trips.
import widgets/toasts
import ../rules/clock
import ../rules/journey { Trip }
import ../rules/new_trip
import ../rules/planner
import ../rules/village { Vehicle }
import ./document
import ./results
import ./selection

pub fn add_trip(vehicle: Vehicle, starts: Int) {
  trip = new_trip.likely_trip(
    document.village,
    results.shown,
    vehicle,
    clock.nearest(starts),
  ) else {
    routes = if vehicle.is_boat { "crossings" } else { "roads" }
    toasts.show(
      "{vehicle.label} needs {routes} that join its base to a neighborhood and a shelter."
    )
    return
  }

  if document.change(open => open.add_trip(trip)) is some(id) { selection.select(:trip(id)) }
}

pub fn change_trip(id: Int, make_change: fn(edit Trip)) {
  document.change(open => if edit open.find_trip(id) is some(trip) { make_change(edit trip) })
}

// If the trip can't go to its shelter from there, it goes to the nearest one that it may.
pub fn change_pick_up(trip: Trip, home: Int) {
  allowed = document.village.destinations_from(document.village.place(home)).map(it => it.id)
  shelter = allowed.min_by(it => {
    minutes = results.shown.network.usual_minutes(trip.vehicle, home, it)
    (it != trip.shelter, minutes is none, minutes else 0)
  }) else return

  change_trip(trip.id, it => (it.home, it.shelter) = (home, shelter))
}

pub fn suggest() {
  trips = planner.better_plan(document.current) else {
    toasts.show("No better plan was found, so the trips are as they were.")
    return
  }

  selection.clear()
  document.change(open => open.trips = copy trips)
  toasts.show(
    "Planned {trips.size.with_noun("trip")}. Undo brings back the ones from before.",
    kind: :success,
  )
}
