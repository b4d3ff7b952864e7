// The latest workable departure for a neighborhood or a waiting shelter: the last minute at which a
// load of its people can set out and still reach an ordinary shelter.
import ./clock { Minute }
import ./course { Course, courses_from, has_seats, is_possible }
import ./journey { boarding_minutes }
import ./leg { Leg, can_go, is_workable, last_leg, last_leg_to }
import ./network { Network }
import ./roll { Roll }
import ./travel { is_quickest, time_taken }
import ./village { Family, Name, Place, Village, people_in }

pub data Departure {
  course: Course,
  leg: Leg,
  // If the course has a change, this goes on from the waiting shelter, at the last minute for that.
  onward: Leg? = none,
  // The places in the ordinary shelter that others don't start in, and aren't given by the plan.
  room: Int,
}

pub fn Departure.legs(self) -> List<Leg> {
  if @onward is some(second) { [@leg, second] } else { [@leg] }
}

// `needed` is the size of the family that a departure has to suit. Smaller ones may still get out.
pub type Timing =
  | by(Departure)
  // The storm closes every way before a vehicle could come and go.
  | cut_off(needed: Int)
  // Its vehicles are too small, or each shelter in reach is, or is filled by others.
  | no_room(needed: Int)
  | no_route

// A neighborhood with the families that start at home there, or a waiting shelter with those that
// the plan brings there.
pub data Origin { id: Int, name: Name, is_for_waiting: Bool, families: List<Family> }

pub data LastDeparture {
  origin: Origin,
  // How many of its people can travel, and the families for which no way has enough seats.
  travelers: Int,
  too_large: List<Family>,
  timing: Timing,
}

pub fn LastDeparture.minute(self) -> Int? {
  if @timing is :by(found) { found.leg.minute } else { none }
}

// A time has room for any one family that can travel, which may not be all of them.
pub fn LastDeparture.is_short_of_room(self) -> Bool {
  @timing is :by(found) and found.room < @travelers
}

// `planned` is where the plan leaves everyone. It's none for a place that has no last departure.
pub fn origin_at(planned: Roll, place: Place) -> Origin? {
  claim (result is none) == (place.role is :shelter(_) | :junction)
  claim if result is some(home) {
    (home.id, home.name) == (place.id, place.name)
      and home.is_for_waiting == (place.role is :waiting_shelter(_))
      and home.families == match place.role {
        :neighborhood(families) => families.filter(it => it.starts_in is none)
        else => planned.households
          .filter(it => it.stopover is some(came) and came.shelter == place.id)
          .map(it => it.family)
      }
  }

  families = match place.role {
    :neighborhood(residents) => residents.filter(it => it.starts_in is none)
    :waiting_shelter(_) =>
      planned.households.filter(it => it.stopover?.shelter == place.id).map(it => it.family)
    :shelter(_) | :junction => return none
  }

  Origin { id: place.id, name: place.name, is_for_waiting: place.is_for_waiting(), families }
}

// `planned` also says what room the shelters have left.
pub fn last_departure(
  village: Village,
  network: Network,
  planned: Roll,
  take home: Origin,
) -> LastDeparture {
  claim result.origin == home and is_last_departure(village, network, planned, result)

  courses = courses_from(village, network, home.id)
  most_seats = courses.map(it => it.seats(village)).max() else 0
  prove every family in home.families {
    (family.size <= most_seats) == can_travel(village, network, home.id, family)
  }

  travelers = people_in(home.families.filter(it => it.size <= most_seats))
  too_large = home.families.filter(it => it.size > most_seats)
  timing: Timing = if courses.is_empty() {
    :no_route
  } else {
    needed = places_needed(home.families, most_seats)
    timing_by(village, network, planned, home, courses, needed, travelers)
  }

  LastDeparture { origin: home, travelers, too_large, timing }
}

// A time is no use to a family that wouldn't fit, so it has to suit the largest that can travel.
// If none can, no course has the seats even for the smallest.
fn places_needed(families: [Family], most_seats: Int) -> Int {
  sizes = families.map(family => Int(family.size))
  sizes.filter(size => size <= most_seats).max() else sizes.min() else 1
}

fn timing_by(
  village: Village,
  network: Network,
  planned: Roll,
  home: Origin,
  courses: [Course],
  needed: Int,
  travelers: Int,
) -> Timing {
  proved require courses.size > 0 and every course: Course {
    courses.has(course) == is_possible(village, network, home.id, course)
  }

  proved require is_least_enough(village, network, home, needed)
  proved require travelers == travelers_in(village, network, home)
  claim is_latest(village, network, planned, home, result)
  claim gives_true_reason(village, network, planned, home, result)
  claim if result is :by(found) { is_preferred(village, network, planned, home, found) }

  usable = courses.filter(it => largest_family(village, planned, home.id, it) >= needed)
  prove every course: Course {
    usable.has(course) == counts(village, network, planned, home, course)
  }

  if usable.is_empty() { return :no_room(needed) }
  found = latest_of(village, network, planned, home.id, usable) else return :cut_off(needed)

  // One that's as late is better if its shelter has room for everyone who can travel.
  if found.room >= travelers { return :by(found) }
  roomy = usable.filter(it => room_for(home.id, it.shelter, planned) >= travelers)
  prove every course: Course {
    roomy.has(course) == (usable.has(course) and takes_all(village, network, planned, home, course))
  }

  other = latest_of(village, network, planned, home.id, roomy) else return :by(found)
  :by(if other.leg.minute >= found.leg.minute { other } else { found })
}

// The most that a course's vehicles and shelters all hold. Its waiting shelter is taken to be
// empty.
fn largest_family(village: Village, planned: Roll, home: Int, course: Course) -> Int {
  most = min(course.seats(village), room_for(home, course.shelter, planned))
  if course.change is some(change) { min(most, change.shelter.capacity()) } else { most }
}

fn room_for(home: Int, shelter: Place, planned: Roll) -> Int {
  claim if shelter.is_ordinary_shelter() { result == places_left(planned, home, shelter) }

  // The places of those who start in the shelter are never offered, even to their own neighbors.
  claim result
    <= shelter.capacity() - planned.households.sum(it => {
      if it.family.starts_in == shelter.id { Int(it.family.size) } else { 0 }
    })

  shelter.capacity()
    - planned.people(it => not it.is_from(home) and it.whereabouts == :sheltered(shelter.id))
}

// The latest departure by any of these courses. Of two that are equally late, it's the one with no
// change.
fn latest_of(
  village: Village,
  network: Network,
  planned: Roll,
  home: Int,
  courses: [Course],
) -> Departure? {
  claim if result is some(found) {
    courses.has(found.course) and works(village, network, planned, home, found)
  }

  claim every course in courses { is_no_better(village, network, home, course, result) }

  var best: Departure? = none
  for i, course in courses {
    invariant every other in courses {
      every earlier in courses[..i] {
        if starts_alike(earlier, other) { is_no_better(village, network, home, other, best) }
      }
    }

    // One search covers all of the courses that differ only in where they end.
    if courses[..i].any(it => starts_alike(it, course)) { continue }
    alike = courses.filter(it => starts_alike(it, course))
    option = last_by(village, network, planned, home, alike) else continue
    if best is some(known) and known.rank() >= option.rank() { continue }
    best = option
  }

  best
}

fn starts_alike(one: Course, other: Course) -> Bool {
  one.vehicle == other.vehicle and one.change == other.change
}

fn Departure.rank(self) -> (Int, Bool) { (@leg.minute, @course.change is none) }

fn last_by(
  village: Village,
  network: Network,
  planned: Roll,
  home: Int,
  alike: [Course],
) -> Departure? {
  proved require alike.size > 0 and every course in alike { starts_alike(course, alike[0]) }
  claim if result is some(found) {
    alike.has(found.course) and works(village, network, planned, home, found)
  }

  claim every course in alike { is_no_better(village, network, home, course, result) }

  (vehicle, goals) = (alike[0].vehicle, alike.map(it => it.shelter.id))
  var onward: Leg? = none
  first = if alike[0].change is some(change) {
    // The families have to be at the waiting shelter when the second vehicle starts to board.
    second = try last_leg(village, network, change.vehicle, change.shelter.id, goals)
    due = try Minute.of(second.minute - boarding_minutes)
    onward = second
    try last_leg_to(village, network, vehicle, home, change.shelter.id, due)
  } else {
    try last_leg(village, network, vehicle, home, goals)
  }

  goal = onward?.shelter else first.shelter
  taken =
    alike.first_where(it => it.shelter.id == goal) else panic("a leg ends at one of its goals")
  Departure { course: taken, leg: first, onward, room: room_for(home, taken.shelter, planned) }
}

// The rest of this file says what the claims mean.
pub spec fn is_last_departure(
  village: Village,
  network: Network,
  planned: Roll,
  last: LastDeparture,
) -> Bool {
  home = last.origin
  is_latest(village, network, planned, home, last.timing)
    and gives_true_reason(village, network, planned, home, last.timing)
    and (if last.timing is :by(found) {
      is_preferred(village, network, planned, home, found)
    } else {
      true
    })
    and last.travelers == travelers_in(village, network, home)
    and last.too_large == home.families.filter(it => not can_travel(village, network, home.id, it))
}

spec fn is_latest(
  village: Village,
  network: Network,
  planned: Roll,
  home: Origin,
  timing: Timing,
) -> Bool {
  // The time that's given works, with vehicles and shelters that are large enough.
  is_real = if timing is :by(found) {
    works(village, network, planned, home.id, found)
      and counts(village, network, planned, home, found.course)
      and is_of_use(village, planned, home, found.course)
  } else {
    true
  }

  // No such trips set out any later, and if no time is given, none succeed at all.
  is_real and every course: Course {
    every minute: Int {
      if counts(village, network, planned, home, course)
          and can_set_out(village, network, home.id, course, minute) {
        timing is :by(found) and minute <= found.leg.minute
      }
    }
  }
}

// The storm is blamed only if there'd be a way and enough room on a calm day.
spec fn gives_true_reason(
  village: Village,
  network: Network,
  planned: Roll,
  home: Origin,
  timing: Timing,
) -> Bool {
  has_way = any course: Course { is_possible(village, network, home.id, course) }
  has_room = any course: Course { counts(village, network, planned, home, course) }
  match timing {
    :by(_) => has_way and has_room
    :cut_off(needed) => has_way and has_room and is_least_enough(village, network, home, needed)
    :no_room(needed) => has_way and not has_room and is_least_enough(village, network, home, needed)
    :no_route => not has_way and not has_room
  }
}

// Among equally late departures, room for everyone who can travel comes first, and then not
// changing.
spec fn is_preferred(
  village: Village,
  network: Network,
  planned: Roll,
  home: Origin,
  found: Departure,
) -> Bool {
  has_room = takes_all(village, network, planned, home, found.course)
  every other: Course {
    if counts(village, network, planned, home, other)
        and can_set_out(village, network, home.id, other, found.leg.minute) {
      if takes_all(village, network, planned, home, other) == has_room {
        found.course.change is none or other.change is not none
      } else {
        has_room
      }
    }
  }
}

// Each leg can be made as it's given. With a change, the first takes the quickest open way, and
// arrives by the time that the second starts to board.
spec fn works(
  village: Village,
  network: Network,
  planned: Roll,
  home: Int,
  found: Departure,
) -> Bool {
  (course, first) = (found.course, found.leg)
  first.vehicle == course.vehicle
    and is_workable(village, network, home, first)
    and found.room == room_for(home, course.shelter, planned)
    and match (course.change, found.onward) {
      (none, none) => first.shelter == course.shelter.id
      (some(change), some(second)) => first.shelter == change.shelter.id
        and is_quickest(
          network.links_for(first.vehicle),
          first.way,
          home,
          first.shelter,
          first.minute,
        )
        and first.minute + time_taken(first.way) + boarding_minutes <= second.minute
        and (second.vehicle, second.shelter) == (change.vehicle, course.shelter.id)
        and is_workable(village, network, first.shelter, second)
      else => false
    }
}

// A family could set out at this minute and reach the course's shelter, on its vehicles' first
// trips.
spec fn can_set_out(
  village: Village,
  network: Network,
  home: Int,
  course: Course,
  minute: Int,
) -> Bool {
  any arrives: Int {
    if course.change is some(change) {
      can_go(village, network, course.vehicle, home, change.shelter.id, minute, arrives)
        and any leaves: Int {
          any ends: Int {
            arrives + boarding_minutes <= leaves
              and can_go(
                village, network, change.vehicle, change.shelter.id, course.shelter.id, leaves,
                ends,
              )
          }
        }
    } else {
      can_go(village, network, course.vehicle, home, course.shelter.id, minute, arrives)
    }
  }
}

// This course can't set out later than the best, nor as late without a change if the best has one.
spec fn is_no_better(
  village: Village,
  network: Network,
  home: Int,
  course: Course,
  best: Departure?,
) -> Bool {
  every minute: Int {
    if can_set_out(village, network, home, course, minute) {
      best is some(found)
        and minute <= found.leg.minute
        and (minute < found.leg.minute or found.course.change is none or course.change is not none)
    }
  }
}

spec fn takes_all(
  village: Village,
  network: Network,
  planned: Roll,
  home: Origin,
  course: Course,
) -> Bool {
  places_left(planned, home.id, course.shelter) >= travelers_in(village, network, home)
}

spec fn travelers_in(village: Village, network: Network, home: Origin) -> Int {
  home.families.filter(it => can_travel(village, network, home.id, it)).sum(it => Int(it.size))
}

// Some way has seats for it throughout, with a change or without.
spec fn can_travel(village: Village, network: Network, home: Int, family: Family) -> Bool {
  any course: Course {
    is_possible(village, network, home, course) and has_seats(village, course, family.size)
  }
}

// If anyone lives there, some family would have room in each vehicle and each shelter.
spec fn is_of_use(village: Village, planned: Roll, home: Origin, course: Course) -> Bool {
  home.families.is_empty()
    or any family in home.families { holds(village, planned, home.id, course, family.size) }
}

spec fn holds(village: Village, planned: Roll, home: Int, course: Course, size: Int) -> Bool {
  has_seats(village, course, size)
    and size <= places_left(planned, home, course.shelter)
    and if course.change is some(change) {
      change.shelter.role is :waiting_shelter(places) and size <= places
    } else {
      true
    }
}

// This many places would do for some family, and for each that can travel.
spec fn is_enough(village: Village, network: Network, home: Origin, places: Int) -> Bool {
  places >= 1
    and (home.families.is_empty() or any family in home.families { family.size <= places })
    and every family in home.families {
      family.size <= places or not can_travel(village, network, home.id, family)
    }
}

spec fn is_least_enough(village: Village, network: Network, home: Origin, needed: Int) -> Bool {
  is_enough(village, network, home, needed) and not is_enough(village, network, home, needed - 1)
}

// The places in an ordinary shelter that nobody starts in, and that the plan doesn't give to
// families from elsewhere.
spec fn places_left(planned: Roll, home: Int, shelter: Place) -> Int {
  :shelter(places) = shelter.role else return 0
  places - planned.households.sum(it => {
    is_own = it.family.starts_in is none
      and (it.home == home or (it.stopover is some(came) and came.shelter == home))
    if not is_own and it.whereabouts == :sheltered(shelter.id) { Int(it.family.size) } else { 0 }
  })
}

// Whether a last departure may take this course.
spec fn counts(
  village: Village,
  network: Network,
  planned: Roll,
  home: Origin,
  course: Course,
) -> Bool {
  is_possible(village, network, home.id, course) and any places: Int {
    is_enough(village, network, home, places) and holds(village, planned, home.id, course, places)
  }
}
