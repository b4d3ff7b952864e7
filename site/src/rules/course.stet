// The ways that a family could reach an ordinary shelter on a calm day: in one vehicle, or changing
// once between a boat and the truck.
import ./network { Network }
import ./travel { are_joined }
import ./village { Place, Vehicle, Village }

// `shelter` is the waiting shelter, and `vehicle` the one that goes on from it.
pub data Change { shelter: Place, vehicle: Vehicle }

pub data Course { vehicle: Vehicle, change: Change? = none, shelter: Place }

// The largest family that has seats throughout.
pub fn Course.seats(self, village: Village) -> Int {
  claim every size: Int { (size <= result) == has_seats(village, self, size) }

  seats = village.setup(@vehicle).seats
  if @change is some(change) { min(seats, village.setup(change.vehicle).seats) } else { seats }
}

pub fn courses_from(village: Village, network: Network, home: Int) -> List<Course> {
  claim every course: Course {
    result.has(course) == is_possible(village, network, home, course)
  }

  var courses = List<Course>()
  for done, vehicle in Vehicle.all {
    invariant every course: Course {
      courses.has(course)
        == (Int(course.vehicle) < done and is_possible(village, network, home, course))
    }

    courses += courses_by(village, network, vehicle, home)
  }

  courses
}

fn courses_by(village: Village, network: Network, vehicle: Vehicle, home: Int) -> List<Course> {
  claim every course: Course {
    result.has(course)
      == (course.vehicle == vehicle and is_possible(village, network, home, course))
  }

  var courses =
    ending_at(vehicle, none, in_reach(village, network, vehicle, home, village.ordinary_shelters()))
  if village.is_for_waiting(home) { return courses }
  stops = in_reach(village, network, vehicle, home, village.waiting_shelters())
  for done, stop in stops {
    invariant every course: Course {
      courses.has(course)
        == (course.vehicle == vehicle
          and is_possible(village, network, home, course)
          and if course.change is some(change) { stops[..done].has(change.shelter) } else { true })
    }

    courses += courses_through(village, network, vehicle, stop)
  }

  courses
}

// The ways to go on from a waiting shelter, for a family that this vehicle has brought there.
fn courses_through(
  village: Village,
  network: Network,
  first: Vehicle,
  stop: Place,
) -> List<Course> {
  claim every course: Course {
    result.has(course)
      == (course.vehicle == first
        and course.change is some(change)
        and change.shelter == stop
        and (first == :truck) != (change.vehicle == :truck)
        and village.places.has(course.shelter)
        and course.shelter.role is :shelter(_)
        and could_serve(village, network, change.vehicle, stop.id, course.shelter.id))
  }

  if first.is_boat { return changing_to(village, network, first, stop, :truck) }
  changing_to(village, network, first, stop, :first_boat)
    + changing_to(village, network, first, stop, :second_boat)
}

fn changing_to(
  village: Village,
  network: Network,
  first: Vehicle,
  stop: Place,
  vehicle: Vehicle,
) -> List<Course> {
  shelters = in_reach(village, network, vehicle, stop.id, village.ordinary_shelters())
  ending_at(first, Change { shelter: stop, vehicle }, shelters)
}

fn ending_at(vehicle: Vehicle, change: Change?, shelters: [Place]) -> List<Course> {
  claim every course: Course {
    result.has(course)
      == (course.vehicle == vehicle and course.change == change and shelters.has(course.shelter))
  }

  shelters.map(shelter => Course { vehicle, change, shelter })
}

// Those of these shelters that a vehicle could take people to from a place, on a calm day.
pub fn in_reach(
  village: Village,
  network: Network,
  vehicle: Vehicle,
  from: Int,
  shelters: [Place],
) -> List<Place> {
  claim every place: Place {
    result.has(place)
      == (shelters.has(place) and could_serve(village, network, vehicle, from, place.id))
  }

  base = village.setup(vehicle).base else return []
  if shelters.is_empty() or network.usual_minutes(vehicle, base, from) is none { return [] }
  shelters.filter(shelter => network.usual_minutes(vehicle, from, shelter.id) is not none)
}

// The rest of this file says what the claims mean.

// It ends in an ordinary shelter. Any change is between a boat and the truck, at a waiting shelter,
// and there's none for those who start from one.
pub spec fn is_possible(village: Village, network: Network, home: Int, course: Course) -> Bool {
  village.places.has(course.shelter)
    and course.shelter.role is :shelter(_)
    and if course.change is some(change) {
      not village.is_for_waiting(home)
        and village.places.has(change.shelter)
        and change.shelter.role is :waiting_shelter(_)
        and (course.vehicle == :truck) != (change.vehicle == :truck)
        and could_serve(village, network, course.vehicle, home, change.shelter.id)
        and could_serve(village, network, change.vehicle, change.shelter.id, course.shelter.id)
    } else {
      could_serve(village, network, course.vehicle, home, course.shelter.id)
    }
}

// On a calm day, the vehicle could come from its base to one place, and go on to the other.
spec fn could_serve(
  village: Village,
  network: Network,
  vehicle: Vehicle,
  from: Int,
  to: Int,
) -> Bool {
  links = network.links_for(vehicle)
  village.setup(vehicle).base is some(base)
    and are_joined(links, base, from)
    and are_joined(links, from, to)
}

pub spec fn has_seats(village: Village, course: Course, size: Int) -> Bool {
  size <= village.setup(course.vehicle).seats
    and if course.change is some(change) {
      size <= village.setup(change.vehicle).seats
    } else {
      true
    }
}
