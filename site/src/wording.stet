// The sentences that describe a drill's results.
import ./rules/clock { time_of_day }
import ./rules/departure { Departure, LastDeparture, Origin }
import ./rules/geometry { units_per_km }
import ./rules/journey { Journey, Trip }
import ./rules/leg { Leg }
import ./rules/rehearsal { Plight }
import ./rules/side_effects { SideEffect }
import ./rules/travel { Halt, Link }
import ./rules/village { Family, Place, Vehicle, Village, people_starting_in }

pub fn last_load_caution(village: Village) -> Text {
  caution = "For the last load, and only if its vehicle is free then. If it takes several loads, or another neighborhood needs that vehicle, start sooner."
  if village.waiting_shelters().is_empty() { return caution }
  "{caution} With a change, both vehicles come from their bases, and both have to be free."
}

pub fn people(count: Int) -> Text { count.with_noun("person", "people") }

pub fn km(units: Int) -> Text { "{(F64(units) / F64(units_per_km)).to_fixed(1)} km" }

// Such as "Truck from Baybay to Chapel".
pub fn trip_title(village: Village, trip: Trip) -> Text {
  "{trip.vehicle.label} from {village.place(trip.home).name} to {village.place(trip.shelter).name}"
}

pub fn outcome(village: Village, made: Journey, aboard: Int) -> Text {
  match made.outcome {
    :completed if aboard == 0 and village.is_for_waiting(made.trip.home) => "Arrives empty at {time_of_day(made.ends)}. When boarding began, nobody was waiting who'd fit aboard and in the shelter."
    :completed if aboard == 0 => "Arrives empty at {time_of_day(made.ends)}. Nobody is left who'd fit aboard and in the shelter."
    :completed if village.is_for_waiting(made.trip.shelter) => "Brings {people(aboard)} to {village.place(made.trip.shelter).name} at {time_of_day(made.ends)}, to wait."
    :completed => "Brings {people(aboard)} to shelter at {time_of_day(made.ends)}."
    :called_off(halt) => "Called off. {cause(village, halt)}"
    :caught(halt) if aboard == 0 => "Stuck with nobody aboard. {cause(village, halt)}"
    :caught(halt) => "Stuck with {people(aboard)} aboard. {cause(village, halt)}"
    :no_route | :no_vehicle if not has_route(village, made.trip.vehicle) =>
      "Not made. There's no route that it can use."
    :no_route if made.trip.vehicle.is_boat => "Not made. No crossings lead there."
    :no_route => "Not made. No roads lead there."
    :no_vehicle => "Not made. The vehicle is stuck on an earlier trip."
  }
}

fn has_route(village: Village, vehicle: Vehicle) -> Bool {
  village.setup(vehicle).base is not none and village.routes.any(route => vehicle.can_use(route))
}

fn cause(village: Village, halt: Halt) -> Text {
  if halt.link.closes == clock.length { return "The drill ends at {time_of_day(clock.length)}." }
  "The {village.name_of(village.route(halt.link.route))} closes at {time_of_day(halt.link.closes)}."
}

// How far a trip gets before it's called off, and when the vehicle's next trips start.
pub fn turning_back(village: Village, made: Journey, halt: Halt, next: [Journey]) -> Text {
  title = "{made.trip.vehicle.label}'s {time_of_day(made.starts)} trip to {village.place(made.trip.home).name}"
  place = destination(village, halt.link.from, made.fetching.map(it => it.link))
  how_far = if made.fetching.is_empty() { " before it leaves" } else { ", and goes only as far as" }
  starts = next.map(it => "for {village.place(it.trip.home).name} at {time_of_day(it.starts)}")
  "{title} is called off{how_far} {place}. From there it starts {starts.join(", then ")}."
}

// Why a change is refused. The village is as the change would have left it.
pub fn overfilling(village: Village, shelter: Place) -> Text {
  starting = people_starting_in(village.already_sheltered(), shelter.id)
  "That would start {people(starting)} in {shelter.name}, with room for only {shelter.capacity()}, so this change wasn't made."
}

pub fn side_effect(effect: SideEffect) -> Text {
  match effect {
    :place_removed(name, families, routes, trips) => "Removed {name}, with {families.with_noun("family", "families")}, {routes.with_noun("route")} and {trips.with_noun("trip")}. Undo brings them back."
    :new_base(vehicle, base, some(left)) =>
      "{vehicle.label} has no route from {left} any more, so it now starts from {base}."
    :new_base(vehicle, base, none) => "{vehicle.label} now starts from {base}."
    :sent_home(shelter, families) => "{families.with_noun("family starts", "families start")} at home again, and not in {shelter}. Undo puts everything back."
    :trips_ruled_out(shelter, true, trips) => "Removed {trips.with_noun("trip")} to {shelter} from another waiting shelter. Undo puts everything back."
    :trips_ruled_out(shelter, false, trips) =>
      "Removed {trips.with_noun("trip")} that picked up at {shelter}. Undo puts everything back."
  }
}

pub fn verdict(stranded: Int, population: Int) -> Text {
  if population == 0 { return "No residents yet" }
  if stranded == 0 { "Everyone sheltered" } else { "{stranded} stranded" }
}

// A last departure in a word or two.
pub fn deadline(last: LastDeparture) -> Text {
  match last.timing {
    :by(found) => time_of_day(found.leg.minute)
    :cut_off(_) => "Cut off"
    :no_room(_) => "No room"
    :no_route => "No route"
  }
}

pub fn deadline_detail(village: Village, last: LastDeparture) -> Text {
  match last.timing {
    :by(found) if warning(village, last) is some(words) => "{last_trips(village, found)} {words}"
    :by(found) => last_trips(village, found)
    :cut_off(needed) => "No vehicle can bring {family_of(needed)} to {a_shelter(village)} with room in time.{hope(last.origin, needed)}"
    :no_room(needed) => "There's no room for {family_of(needed)}, aboard or in a shelter in reach.{hope(last.origin, needed)}"
    :no_route => "No vehicle can get from here to {a_shelter(village)}."
  }
}

fn a_shelter(village: Village) -> Str {
  if village.waiting_shelters().is_empty() { "a shelter" } else { "an ordinary shelter" }
}

fn last_trips(village: Village, found: Departure) -> Text {
  first = found.leg
  limit = closing(village, first)
  onward = found.onward else return leg_words(village, first, limit else "before dark", "here")

  arrival = "{limit else "in time to change"}, arriving at {time_of_day(first.arrives())}"
  leaving = "leaving {village.place(first.shelter).name} by {time_of_day(onward.minute)}, {closing(village, onward) else "before dark"}"
  "{leg_words(village, first, arrival, "here")} Then {leg_words(village, onward, leaving, "there")}"
}

fn closing(village: Village, leg: Leg) -> Text? {
  link = try leg.bottleneck()
  "before the {village.route(link.route).kind.name} closes at {time_of_day(link.closes)}"
}

// `pick_up` is "here" or "there".
fn leg_words(village: Village, leg: Leg, timing: Str, pick_up: Str) -> Text {
  var words = "{leg.vehicle.label} to {destination(village, leg.shelter, leg.way)}, {timing}."
  if leg.way_in is some(links) { words += " {way_in(village, links)}" }
  if leg.comes_by is some(minute) {
    words += " It has to leave its base by {time_of_day(minute)}, and wait {pick_up}."
  }

  words
}

fn way_in(village: Village, links: [Link]) -> Text {
  places = if links.size == 1 { " direct" } else { via(village, links) }
  "Its way in from {village.place(links[0].from).name} is{places}{choice_of_routes(village, links)}."
}

// Whom a time leaves out, if anyone.
pub fn warning(village: Village, last: LastDeparture) -> Text? {
  :by(found) = last.timing else return none
  var sentences = List<Text>()
  if last.is_short_of_room() {
    sentences.push("{found.course.shelter.name} has room for only {people(found.room)} from here.")
  }

  if not last.too_large.is_empty() {
    may_change = not village.waiting_shelters().is_empty() and not last.origin.is_for_waiting
    sentences.push(
      if may_change {
        "No way from here has enough seats throughout for {family_list(last.too_large)}."
      } else {
        "No vehicle here can take {family_list(last.too_large)}."
      }
    )
  }

  if sentences.is_empty() { none } else { sentences.join(" ") }
}

fn family_of(size: Int) -> Text {
  if size == 1 { "anyone" } else { "a family of {size}" }
}

fn hope(home: Origin, needed: Int) -> Str {
  if home.families.any(it => it.size < needed) {
    " Smaller families may still get out."
  } else {
    ""
  }
}

pub fn plight(village: Village, home: Int, why: Plight) -> Text {
  name = village.place(home).name
  match why {
    :stuck_aboard(vehicle) => "From {name}, stuck aboard {vehicle.label}"
    :left_waiting(shelter) => "From {name}, left waiting at {village.place(shelter).name}"
    :no_trip => "At home in {name}: no trip comes"
    :trip_failed => "At home in {name}: a trip fails"
    :no_room => "At home in {name}: no room aboard or in the shelter"
  }
}

// Such as "Reyes (6), Lim (3)".
pub fn family_list(families: [Family]) -> Text {
  families.map(family => "{family.name} ({family.size})").join(", ")
}

// Such as "Chapel via Mill and Market". The way that stays open may not be the usual one.
pub fn destination(village: Village, place: Int, links: [Link]) -> Text {
  "{village.place(place).name}{via(village, links)}{choice_of_routes(village, links)}"
}

fn via(village: Village, links: [Link]) -> Text {
  if links.size < 2 { return "" }
  " via {listed(links[1..].map(link => Text(village.place(link.from).name)))}"
}

// Where a road and a bridge join the same two places, the places don't say which is taken.
fn choice_of_routes(village: Village, links: [Link]) -> Text {
  chosen = links.map(link => village.route(link.route)).filter(route => village.has_twin(route))
  if chosen.is_empty() { return "" }
  " (by {chosen.map(route => "the {village.name_of(route)}").join(" and ")})"
}

// Such as "A, B and C".
fn listed(items: [Text]) -> Text {
  if items.size < 2 { return items.join("") }
  "{items[..items.size - 1].join(", ")} and {items[items.size - 1]}"
}

// How a trip comes to its pick-up, as far as it gets. It's none if the trip isn't made.
pub fn trip_way_in(village: Village, made: Journey) -> Text? {
  links = made.fetching.map(it => it.link)
  match made.outcome {
    :no_route | :no_vehicle => none
    :called_off(halt) if halt.link.from != made.trip.home => if links.is_empty() {
      "It can't take its way in, and stays at {village.place(halt.link.from).name}."
    } else {
      "Its way in is {way(village, links)}, and it gets no farther."
    }
    :caught(_) if made.sets_out is none =>
      "Its way in is {way(village, links)}, and it's caught on the last stretch."
    _ if links.is_empty() =>
      "It needs no way in, since it's already at {village.place(made.trip.home).name}."
    else => "Its way in is {way(village, links)}."
  }
}

// Such as "Baybay → Market → Chapel".
pub fn way(village: Village, links: [Link]) -> Text {
  first = links.first() else return ""
  places = ([first.from] + links.map(link => link.to)).map(id => Text(village.place(id).name))
  "{places.join(" → ")}{choice_of_routes(village, links)}"
}
