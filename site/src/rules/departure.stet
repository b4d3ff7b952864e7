// The latest workable departure for a neighborhood: the last minute at which a load of its people
// can set out and still reach a shelter.
import ./journey { Trip }
import ./leg { Leg, is_no_later, is_workable, last_leg }
import ./network { Network }
import ./roll { Roll }
import ./travel { are_joined }
import ./village { Family, Place, Vehicle, Village, people_in }

pub data Departure {
  leg: Leg,
  // The places in its shelter that the plan doesn't give to other neighborhoods.
  room: Int,
}

// `needed` is the size of the family that a departure has to suit. Smaller ones may still get out.
pub type LastDeparture =
  | by(Departure)
  // The storm closes every way before a vehicle could come and go.
  | cut_off(needed: Int)
  // Its vehicles are too small, or each shelter in reach is, or is filled by other neighborhoods.
  | no_room(needed: Int)
  | no_route

// `planned` is where the plan leaves everyone, which says what room the shelters have left.
pub fn last_departure(
  village: Village,
  network: Network,
  planned: Roll,
  home: Place,
) -> LastDeparture {
  claim is_last_departure(village, network, planned, home, result)
  claim gives_true_reason(village, network, planned, home, result)
  claim if result is :by(found) { prefers_room(village, network, planned, home, found) }

  needed = places_needed(village, network, home) else return :no_route

  all_goals = Vehicle.all.map(it => goals_for(village, network, planned, home, it, needed))
  var best: Departure? = none, has_room = false
  for done, vehicle in Vehicle.all {
    invariant if best is some(found) { is_option(village, network, planned, home, found) }

    invariant every trip: Trip {
      if Int(trip.vehicle) < done
          and trip.home == home.id
          and counts(village, network, planned, home, trip.vehicle, trip.shelter) {
        is_no_later(village, network, trip, best?.leg.minute)
      }
    }

    invariant has_room == any earlier: Vehicle {
      Int(earlier) < done and has_goal(village, network, planned, home, earlier)
    }

    goals = all_goals[done]
    prove goals.is_empty() or counts(village, network, planned, home, vehicle, goals[0])
    has_room = has_room or not goals.is_empty()
    option = last_by(village, network, planned, vehicle, home.id, goals) else continue
    if best is some(known) and known.leg.minute >= option.leg.minute { continue }
    best = option
  }

  if best is some(found) {
    return :by(with_room_for_all(village, network, planned, home, needed, all_goals, found))
  }

  if has_room { :cut_off(needed) } else { :no_room(needed) }
}

// A departure that's as late, and whose shelter has room for everyone who can travel, if there's
// one. `all_goals` has each vehicle's shelters, which are slow to find.
fn with_room_for_all(
  village: Village,
  network: Network,
  planned: Roll,
  home: Place,
  needed: Int,
  all_goals: [List<Int>],
  found: Departure,
) -> Departure {
  proved require all_goals.size == Vehicle.all.size and every vehicle: Vehicle {
    every shelter: Int {
      all_goals[Int(vehicle)].has(shelter)
        == counts(village, network, planned, home, vehicle, shelter)
    }
  }

  proved require is_least_enough(village, network, home, needed)
  proved require is_option(village, network, planned, home, found)
  claim result.leg.minute >= found.leg.minute and is_option(village, network, planned, home, result)
  claim prefers_room(village, network, planned, home, result)

  travelers = people_in(home.families().filter(family => family.size <= needed))
  prove every family in home.families() {
    (family.size <= needed) == can_travel(village, network, home.id, family)
  }

  prove travelers == travelers_in(village, network, home)
  if found.room >= travelers { return found }
  for done, vehicle in Vehicle.all {
    invariant every trip: Trip {
      if Int(trip.vehicle) < done
          and trip.home == home.id
          and counts(village, network, planned, home, trip.vehicle, trip.shelter)
          and takes_all(village, network, planned, home, trip.shelter) {
        is_no_later(village, network, trip, found.leg.minute - 1)
      }
    }

    goals =
      all_goals[done].filter(goal => room_for(home.id, village.place(goal), planned) >= travelers)
    prove every shelter: Int {
      if counts(village, network, planned, home, vehicle, shelter)
          and takes_all(village, network, planned, home, shelter) {
        goals.has(shelter)
      }
    }

    other = last_by(village, network, planned, vehicle, home.id, goals) else continue
    if other.leg.minute >= found.leg.minute { return other }
  }

  found
}

// A time is no use to a family that wouldn't fit, so it has to suit the largest that can travel.
// If none can, no vehicle is large enough even for the smallest. It's none if no vehicle could get
// from here to a shelter.
fn places_needed(village: Village, network: Network, home: Place) -> Int? {
  claim (result is none)
    == every vehicle: Vehicle { not serves(village, network, vehicle, home.id) }
  claim if result is some(needed) { is_least_enough(village, network, home, needed) }

  serving =
    Vehicle.all.filter(it => not shelters_in_reach(village, network, it, home.id).is_empty())
  most_seats = try serving.map(it => Int(village.setup(it).seats)).max()
  sizes = home.families().map(family => Int(family.size))
  sizes.filter(size => size <= most_seats).max() else sizes.min() else 1
}

// The shelters in a vehicle's reach that have `needed` places left, if it has that many seats.
fn goals_for(
  village: Village,
  network: Network,
  planned: Roll,
  home: Place,
  vehicle: Vehicle,
  needed: Int,
) -> List<Int> {
  proved require is_least_enough(village, network, home, needed)
  claim every shelter: Int {
    result.has(shelter) == counts(village, network, planned, home, vehicle, shelter)
  }

  if village.setup(vehicle).seats < needed { return [] }
  shelters_in_reach(village, network, vehicle, home.id)
    .filter(shelter => room_for(home.id, shelter, planned) >= needed)
    .map(shelter => shelter.id)
}

// The shelters that a vehicle could take a neighborhood's people to on a calm day.
pub fn shelters_in_reach(
  village: Village,
  network: Network,
  vehicle: Vehicle,
  home: Int,
) -> List<Place> {
  claim every place in result {
    village.places.has(place) and could_serve(village, network, vehicle, home, place)
  }

  claim every place in village.places {
    result.has(place) or not could_serve(village, network, vehicle, home, place)
  }

  claim result.is_empty() == not serves(village, network, vehicle, home)

  base = village.setup(vehicle).base else return []
  if network.usual_minutes(vehicle, base, home) is none { return [] }
  village.ordinary_shelters()
    .filter(shelter => network.usual_minutes(vehicle, home, shelter.id) is not none)
}

fn room_for(home: Int, shelter: Place, planned: Roll) -> Int {
  claim if shelter.is_shelter() { result == places_left(planned, home, shelter) }

  shelter.capacity()
    - planned.people(it => it.home != home and it.whereabouts == :sheltered(shelter.id))
}

fn last_by(
  village: Village,
  network: Network,
  planned: Roll,
  vehicle: Vehicle,
  home: Int,
  goals: [Int],
) -> Departure? {
  found = try last_leg(village, network, vehicle, home, goals)
  Departure { leg: found, room: room_for(home, village.place(found.shelter), planned) }
}

// The rest of this file says what the claims mean.
pub spec fn is_last_departure(
  village: Village,
  network: Network,
  planned: Roll,
  home: Place,
  last: LastDeparture,
) -> Bool {
  minute = if last is :by(found) { some(found.leg.minute) } else { none }

  // The time that's given works, with a vehicle and a shelter that are large enough.
  works = if last is :by(found) {
    is_workable(village, network, home.id, found.leg)
      and counts(village, network, planned, home, found.leg.vehicle, found.leg.shelter)
      and is_of_use(village, planned, home, found)
  } else {
    true
  }

  // No such trip sets out any later, and if no time is given, none succeeds at all.
  works and every trip: Trip {
    if trip.home == home.id
        and counts(village, network, planned, home, trip.vehicle, trip.shelter) {
      is_no_later(village, network, trip, minute)
    }
  }
}

// The storm is blamed only if there'd be a way and enough room on a calm day.
pub spec fn gives_true_reason(
  village: Village,
  network: Network,
  planned: Roll,
  home: Place,
  last: LastDeparture,
) -> Bool {
  has_way = any vehicle: Vehicle { serves(village, network, vehicle, home.id) }
  has_room = any vehicle: Vehicle { has_goal(village, network, planned, home, vehicle) }
  match last {
    :by(_) => has_way and has_room
    :cut_off(needed) => has_way and has_room and is_least_enough(village, network, home, needed)
    :no_room(needed) => has_way and not has_room and is_least_enough(village, network, home, needed)
    :no_route => not has_way and not has_room
  }
}

// If its shelter can't take everyone who can travel, no trip to one that can sets out as late.
pub spec fn prefers_room(
  village: Village,
  network: Network,
  planned: Roll,
  home: Place,
  found: Departure,
) -> Bool {
  takes_all(village, network, planned, home, found.leg.shelter) or every trip: Trip {
    if trip.home == home.id
        and counts(village, network, planned, home, trip.vehicle, trip.shelter)
        and takes_all(village, network, planned, home, trip.shelter) {
      is_no_later(village, network, trip, found.leg.minute - 1)
    }
  }
}

spec fn takes_all(
  village: Village,
  network: Network,
  planned: Roll,
  home: Place,
  shelter: Int,
) -> Bool {
  village.find_place(shelter) is some(place)
    and room_for(home.id, place, planned) >= travelers_in(village, network, home)
}

spec fn travelers_in(village: Village, network: Network, home: Place) -> Int {
  home.families().filter(it => can_travel(village, network, home.id, it)).sum(it => Int(it.size))
}

spec fn can_travel(village: Village, network: Network, home: Int, family: Family) -> Bool {
  any vehicle: Vehicle {
    family.size <= village.setup(vehicle).seats and serves(village, network, vehicle, home)
  }
}

// It works, with a vehicle and a shelter that are large enough.
spec fn is_option(
  village: Village,
  network: Network,
  planned: Roll,
  home: Place,
  found: Departure,
) -> Bool {
  is_workable(village, network, home.id, found.leg)
    and counts(village, network, planned, home, found.leg.vehicle, found.leg.shelter)
    and found.room == room_for(home.id, village.place(found.leg.shelter), planned)
}

// If anyone lives there, some family would have room both aboard and in the shelter.
spec fn is_of_use(village: Village, planned: Roll, home: Place, found: Departure) -> Bool {
  home.families().is_empty() or any family in home.families() {
    family.size <= village.setup(found.leg.vehicle).seats and any shelter in village.places {
      shelter.id == found.leg.shelter and family.size <= places_left(planned, home.id, shelter)
    }
  }
}

// On a calm day, the vehicle could come from its base and go on to this shelter.
spec fn could_serve(
  village: Village,
  network: Network,
  vehicle: Vehicle,
  home: Int,
  shelter: Place,
) -> Bool {
  links = network.links_for(vehicle)
  shelter.role is :shelter(_)
    and village.setup(vehicle).base is some(base)
    and are_joined(links, base, home)
    and are_joined(links, home, shelter.id)
}

spec fn serves(village: Village, network: Network, vehicle: Vehicle, home: Int) -> Bool {
  any shelter in village.places { could_serve(village, network, vehicle, home, shelter) }
}

// This many places would do for some family, and for each that a vehicle there has the seats for.
spec fn is_enough(village: Village, network: Network, home: Place, places: Int) -> Bool {
  places >= 1
    and (home.families().is_empty() or any family in home.families() { family.size <= places })
    and every family in home.families() {
      family.size <= places or every vehicle: Vehicle {
        village.setup(vehicle).seats < family.size or not serves(village, network, vehicle, home.id)
      }
    }
}

spec fn is_least_enough(village: Village, network: Network, home: Place, needed: Int) -> Bool {
  is_enough(village, network, home, needed) and not is_enough(village, network, home, needed - 1)
}

// The places in a shelter that the plan doesn't give to other neighborhoods.
spec fn places_left(planned: Roll, home: Int, shelter: Place) -> Int {
  :shelter(holds) = shelter.role else return 0
  holds - planned.households.sum(it => {
    if it.home != home and it.whereabouts == :sheltered(shelter.id) {
      Int(it.family.size)
    } else {
      0
    }
  })
}

// Whether a last departure may use this vehicle and this shelter.
spec fn counts(
  village: Village,
  network: Network,
  planned: Roll,
  home: Place,
  vehicle: Vehicle,
  shelter: Int,
) -> Bool {
  is_enough(village, network, home, village.setup(vehicle).seats) and any place in village.places {
    place.id == shelter
      and could_serve(village, network, vehicle, home.id, place)
      and is_enough(village, network, home, places_left(planned, home.id, place))
  }
}

spec fn has_goal(
  village: Village,
  network: Network,
  planned: Roll,
  home: Place,
  vehicle: Vehicle,
) -> Bool {
  any shelter: Int { counts(village, network, planned, home, vehicle, shelter) }
}
