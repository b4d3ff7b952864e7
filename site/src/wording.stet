// The sentences that describe a drill's results.
import ./rules/clock { time_of_day }
import ./rules/journey { Journey, Trip }
import ./rules/travel { Halt }
import ./rules/village { Village }

pub fn people(count: Int) -> Text { count.with_noun("person", "people") }

// Such as "Truck from Baybay to Chapel".
pub fn trip_title(village: Village, trip: Trip) -> Text {
  "{trip.vehicle.label} from {village.place(trip.home).name} to {village.place(trip.shelter).name}"
}

pub fn outcome(village: Village, made: Journey, aboard: Int) -> Text {
  match made.outcome {
    :completed if aboard == 0 => "Arrives empty at {time_of_day(made.ends)}. Nobody is left who'd fit aboard and in the shelter."
    :completed => "Brings {people(aboard)} to shelter at {time_of_day(made.ends)}."
    :called_off(halt) => "Called off. {cause(village, halt)}"
    :caught(halt) if aboard == 0 => "Stuck with nobody aboard. {cause(village, halt)}"
    :caught(halt) => "Stuck with {people(aboard)} aboard. {cause(village, halt)}"
    :no_route if made.trip.vehicle.is_boat => "Not made. No crossings lead there."
    :no_route => "Not made. No roads lead there."
    :no_vehicle if village.setup(made.trip.vehicle).base is none =>
      "Not made. There's no route that it can use."
    :no_vehicle => "Not made. The vehicle is stuck on an earlier trip."
  }
}

fn cause(village: Village, halt: Halt) -> Text {
  if halt.link.closes == clock.length { return "The drill ends at {time_of_day(clock.length)}." }
  "The {village.name_of(village.route(halt.link.route))} closes at {time_of_day(halt.link.closes)}."
}
