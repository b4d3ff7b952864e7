// What happens on a trip.
import ../rules/clock { time_of_day }
import ../rules/journey { Journey, Trip }
import ../rules/travel { Halt }
import ../rules/village { Vehicle, Village }
import ./amounts { people }
import ./way_words { place_via, with_arrows }

// Such as "Truck from Baybay to Chapel".
pub fn title(village: Village, trip: Trip) -> Text {
  "{trip.vehicle.label} from {village.place(trip.home).name} to {village.place(trip.shelter).name}"
}

pub fn outcome(village: Village, made: Journey, aboard: Int) -> Text {
  match made.outcome {
    :completed if aboard == 0 and village.is_for_waiting(made.trip.home) => "Arrives empty at {time_of_day(made.ends)}. When boarding began, nobody was waiting who'd fit aboard and in the shelter."
    :completed if aboard == 0 => "Arrives empty at {time_of_day(made.ends)}. Nobody is left who'd fit aboard and in the shelter."
    :completed if village.is_for_waiting(made.trip.shelter) => "Brings {people(aboard)} to {village.place(made.trip.shelter).name} at {time_of_day(made.ends)}, to wait."
    :completed => "Brings {people(aboard)} to shelter at {time_of_day(made.ends)}."
    :called_off(halt) => "Called off. {cause(village, halt)}"
    :caught(halt) if aboard == 0 => "Stuck with nobody aboard. {cause(village, halt)}"
    :caught(halt) => "Stuck with {people(aboard)} aboard. {cause(village, halt)}"
    :no_route | :no_vehicle if not has_route(village, made.trip.vehicle) =>
      "Not made. There's no route that it can use."
    :no_route if made.trip.vehicle.is_boat => "Not made. No crossings lead there."
    :no_route => "Not made. No roads lead there."
    :no_vehicle => "Not made. The vehicle is stuck on an earlier trip."
  }
}

fn has_route(village: Village, vehicle: Vehicle) -> Bool {
  village.setup(vehicle).base is not none and village.routes.any(route => vehicle.can_use(route))
}

fn cause(village: Village, halt: Halt) -> Text {
  if halt.link.closes == clock.length { return "The drill ends at {time_of_day(clock.length)}." }
  "The {village.name_of(village.route(halt.link.route))} closes at {time_of_day(halt.link.closes)}."
}

// How a trip comes to its pick-up, as far as it gets. It's none if the trip isn't made.
pub fn progress_to_pick_up(village: Village, made: Journey) -> Text? {
  links = made.fetching.map(it => it.link)
  match made.outcome {
    :no_route | :no_vehicle => none
    :called_off(halt) if halt.link.from != made.trip.home => if links.is_empty() {
      "It can't take its way in, and stays at {village.place(halt.link.from).name}."
    } else {
      "Its way in is {with_arrows(village, links)}, and it gets no farther."
    }
    :caught(_) if made.sets_out is none =>
      "Its way in is {with_arrows(village, links)}, and it's caught on the last stretch."
    _ if links.is_empty() =>
      "It needs no way in, since it's already at {village.place(made.trip.home).name}."
    else => "Its way in is {with_arrows(village, links)}."
  }
}

// How far a trip gets before it's called off, and when the vehicle's next trips start.
pub fn turning_back(village: Village, made: Journey, halt: Halt, next: [Journey]) -> Text {
  which = "{made.trip.vehicle.label}'s {time_of_day(made.starts)} trip to {village.place(made.trip.home).name}"
  place = place_via(village, halt.link.from, made.fetching.map(it => it.link))
  how_far = if made.fetching.is_empty() { " before it leaves" } else { ", and goes only as far as" }
  starts = next.map(it => "for {village.place(it.trip.home).name} at {time_of_day(it.starts)}")
  "{which} is called off{how_far} {place}. From there it starts {starts.join(", then ")}."
}
