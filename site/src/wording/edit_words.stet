// What the page says after an edit.
import ../rules/side_effects { SideEffect }
import ../rules/village { Place, Village, people_starting_in }
import ./amounts { people }

pub fn side_effect(effect: SideEffect) -> Text {
  match effect {
    :place_removed(name, families, routes, trips) => "Removed {name}, with {families.with_noun("family", "families")}, {routes.with_noun("route")} and {trips.with_noun("trip")}. Undo brings them back."
    :new_base(vehicle, base, some(left)) =>
      "{vehicle.label} has no route from {left} any more, so it now starts from {base}."
    :new_base(vehicle, base, none) => "{vehicle.label} now starts from {base}."
    :sent_home(shelter, families) => "{families.with_noun("family starts", "families start")} at home again, and not in {shelter}. Undo puts everything back."
    :trips_ruled_out(shelter, true, trips) => "Removed {trips.with_noun("trip")} to {shelter} from another waiting shelter. Undo puts everything back."
    :trips_ruled_out(shelter, false, trips) =>
      "Removed {trips.with_noun("trip")} that picked up at {shelter}. Undo puts everything back."
  }
}

// Why a change is refused. The village is as the change would have left it.
pub fn overfilling(village: Village, shelter: Place) -> Text {
  starting = people_starting_in(village.already_sheltered(), shelter.id)
  "That would start {people(starting)} in {shelter.name}, with room for only {shelter.capacity()}, so this change wasn't made."
}
