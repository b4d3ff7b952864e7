// How many a storm strands, and why.
import ../rules/rehearsal { Plight }
import ../rules/village { Village }

pub fn verdict(stranded: Int, population: Int) -> Text {
  if population == 0 { return "No residents yet" }
  if stranded == 0 { "Everyone sheltered" } else { "{stranded} stranded" }
}

pub fn plight(village: Village, home: Int, why: Plight) -> Text {
  name = village.place(home).name
  match why {
    :stuck_aboard(vehicle) => "From {name}, stuck aboard {vehicle.label}"
    :left_waiting(shelter) => "From {name}, left waiting at {village.place(shelter).name}"
    :no_trip => "At home in {name}: no trip comes"
    :trip_failed => "At home in {name}: a trip fails"
    :no_room => "At home in {name}: no room aboard or in the shelter"
  }
}
