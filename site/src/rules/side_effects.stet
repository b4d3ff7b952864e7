// What an edit has changed that mustn't go unnoticed. It's found by comparing the drill before and
// after, so nothing here has to know which edit was made, or what that takes with it.
import ./drill { Drill }
import ./village { Name, Place, Vehicle, Village }

pub type SideEffect =
  | place_removed(name: Name, families: Int, routes: Int, trips: Int)
  // `left` is its old base, if that has no route for it any more.
  | new_base(vehicle: Vehicle, base: Name, left: Name?)
  // Families that started in this shelter start at home again.
  | sent_home(shelter: Name, families: Int)
  // The shelter has been made only for waiting, or ordinary again.
  | trips_ruled_out(shelter: Name, is_for_waiting: Bool, trips: Int)

// They're in the order in which they're told. An edit removes or ticks at most one place, so all
// that's gone has gone with that.
pub fn of_edit(before: Drill, after: Drill) -> List<SideEffect> {
  place = before.village.places.first_where(it => is_removed_or_ticked(it, after.village))
    else return new_bases(before.village, after.village)

  var effects = List<SideEffect>()
  trips = before.trips.size - after.trips.size
  is_removed = after.village.find_place(place.id) is none
  if is_removed {
    routes = before.village.routes.size - after.village.routes.size
    effects.push(:place_removed(place.name, place.families().size, routes, trips))
  }

  effects += new_bases(before.village, after.village)
  families = starting_in(before.village, place.id) - starting_in(after.village, place.id)
  if families > 0 { effects.push(:sent_home(place.name, families)) }
  if trips > 0 and not is_removed {
    effects.push(:trips_ruled_out(place.name, after.village.is_for_waiting(place.id), trips))
  }

  effects
}

fn is_removed_or_ticked(place: Place, after: Village) -> Bool {
  now = after.find_place(place.id) else return true
  now.is_for_waiting() != place.is_for_waiting()
}

fn starting_in(village: Village, shelter: Int) -> Int {
  village.already_sheltered().count(family => family.starts_in == shelter)
}

// Each vehicle that has been given another base, or its first.
fn new_bases(before: Village, after: Village) -> List<SideEffect> {
  Vehicle.all.filter_map(vehicle => {
    (was, now) = (before.setup(vehicle).base, try after.setup(vehicle).base)
    if was == now { return none }
    left: Name? = if was is some(id) and not after.stops_for(vehicle).any(it => it.id == id) {
      before.place(id).name
    } else {
      none
    }

    some(SideEffect.new_base(vehicle, after.place(now).name, left))
  })
}
