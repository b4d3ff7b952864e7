// A last departure: its time, what that depends on, and whom it leaves out.
import ../rules/clock { time_of_day }
import ../rules/departure { Departure, LastDeparture, Origin }
import ../rules/leg { Leg }
import ../rules/village { Village }
import ./amounts { family_list, people }
import ./way_words { place_via, via_or_direct }

// A last departure in a word or two.
pub fn headline(last: LastDeparture) -> Text {
  match last.timing {
    :by(found) => time_of_day(found.leg.minute)
    :cut_off(_) => "Cut off"
    :no_room(_) => "No room"
    :no_route => "No route"
  }
}

pub fn detail(village: Village, last: LastDeparture) -> Text {
  match last.timing {
    :by(found) if warning(village, last) is some(words) => "{last_trips(village, found)} {words}"
    :by(found) => last_trips(village, found)
    :cut_off(needed) => "No vehicle can bring {family_of(needed)} to {a_shelter(village)} with room in time.{hope(last.origin, needed)}"
    :no_room(needed) => "There's no room for {family_of(needed)}, aboard or in a shelter in reach.{hope(last.origin, needed)}"
    :no_route => "No vehicle can get from here to {a_shelter(village)}."
  }
}

// Whom a time leaves out, if anyone.
pub fn warning(village: Village, last: LastDeparture) -> Text? {
  :by(found) = last.timing else return none
  var sentences = List<Text>()
  if last.is_short_of_room() {
    sentences.push("{found.course.shelter.name} has room for only {people(found.room)} from here.")
  }

  if not last.too_large.is_empty() {
    may_change = not village.waiting_shelters().is_empty() and not last.origin.is_for_waiting
    sentences.push(
      if may_change {
        "No way from here has enough seats throughout for {family_list(last.too_large)}."
      } else {
        "No vehicle here can take {family_list(last.too_large)}."
      }
    )
  }

  if sentences.is_empty() { none } else { sentences.join(" ") }
}

pub fn last_load_caution(village: Village) -> Text {
  caution = "For the last load, and only if its vehicle is free then. If it takes several loads, or another neighborhood needs that vehicle, start sooner."
  if village.waiting_shelters().is_empty() { return caution }
  "{caution} With a change, both vehicles come from their bases, and both have to be free."
}

fn last_trips(village: Village, found: Departure) -> Text {
  first = found.leg
  limit = closing(village, first)
  onward = found.onward else return leg_words(village, first, limit else "before dark", "here")

  arrival = "{limit else "in time to change"}, arriving at {time_of_day(first.arrives())}"
  leaving = "leaving {village.place(first.shelter).name} by {time_of_day(onward.minute)}, {closing(village, onward) else "before dark"}"
  "{leg_words(village, first, arrival, "here")} Then {leg_words(village, onward, leaving, "there")}"
}

// `pick_up` is "here" or "there".
fn leg_words(village: Village, leg: Leg, limit: Str, pick_up: Str) -> Text {
  var words = "{leg.vehicle.label} to {place_via(village, leg.shelter, leg.way)}, {limit}."
  if leg.way_in is some(links) {
    base = village.place(links[0].from).name
    words += " Its way in from {base} is {via_or_direct(village, links)}."
  }

  if leg.comes_by is some(minute) {
    words += " It has to leave its base by {time_of_day(minute)}, and wait {pick_up}."
  }

  words
}

fn closing(village: Village, leg: Leg) -> Text? {
  link = try leg.bottleneck()
  "before the {village.route(link.route).kind.name} closes at {time_of_day(link.closes)}"
}

fn family_of(size: Int) -> Text {
  if size == 1 { "anyone" } else { "a family of {size}" }
}

fn a_shelter(village: Village) -> Str {
  if village.waiting_shelters().is_empty() { "a shelter" } else { "an ordinary shelter" }
}

fn hope(home: Origin, needed: Int) -> Str {
  if home.families.any(it => it.size < needed) {
    " Smaller families may still get out."
  } else {
    ""
  }
}
