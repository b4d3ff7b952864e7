// One vehicle's part in a last departure: the last minute at which it can set out from a place for
// a shelter, having come from its base.
import ./clock { Minute }
import ./journey { Trip, boarding_minutes, loaded_at, would_succeed }
import ./latest
import ./network { Network }
import ./travel { Link, is_quickest, is_usual, stays_open, time_taken }
import ./village { Vehicle, Village }

pub data Leg {
  minute: Int,
  vehicle: Vehicle,
  shelter: Int,
  way: List<Link>,
  // The way from its base, if one that's quickest on a calm day wouldn't get through.
  way_in: List<Link>?,
  // If the way in closes sooner, the vehicle has to leave its base by this minute, and then wait.
  comes_by: Int?,
}

// It has to reach one of the shelters `goals` by the minute `due`.
pub fn last_leg(
  village: Village,
  network: Network,
  vehicle: Vehicle,
  home: Int,
  goals: [Int],
  due: Minute = clock.length,
) -> Leg? {
  claim if result is some(found) {
    found.vehicle == vehicle
      and goals.has(found.shelter)
      and is_workable(village, network, home, found)
      and found.minute + time_taken(found.way) <= due
  }

  // It's among the times that a trip could set out, and none of those is later.
  claim if result is some(found) and found.shelter != home {
    can_go(
      village,
      network,
      vehicle,
      home,
      found.shelter,
      found.minute,
      found.minute + time_taken(found.way),
    )
  }

  claim every goal in goals {
    every sets_out: Int {
      every arrives: Int {
        if arrives <= due and can_go(village, network, vehicle, home, goal, sets_out, arrives) {
          result is some(found) and sets_out <= found.minute
        }
      }
    }
  }

  links = network.links_for(vehicle)
  base = try village.setup(vehicle).base

  chance = try latest.last_chance(links, home, goals, due: due)

  // The vehicle also has to be able to come from its base, and be boarded, by then.
  needed_by = try Minute.of(chance.leaves - boarding_minutes)
  last_start = (try latest.last_chance(links, base, [home], due: needed_by)).leaves
  way_in = try travel.open_way(links, base, home, last_start)
  waits = needed_by - travel.drive(way_in, last_start).ends
  spec to_home = way_in
  found = Leg {
    minute: chance.leaves,
    vehicle,
    shelter: chance.goal,
    way: chance.way,
    way_in: if travel.usual_way_may_close(links, base, home, last_start) { way_in } else { none },
    comes_by: if waits > 0 { last_start } else { none },
  }

  spec trip = Trip { id: 0, vehicle, starts: last_start, home, shelter: found.shelter, waits }
  prove is_trip_for(village, network, home, found, trip, to_home)
  found
}

// The same for one shelter, by the way that a trip would take, so that it arrives when a trip
// would.
pub fn last_leg_to(
  village: Village,
  network: Network,
  vehicle: Vehicle,
  home: Int,
  shelter: Int,
  due: Minute,
) -> Leg? {
  claim if result is some(found) {
    (found.vehicle, found.shelter) == (vehicle, shelter)
      and is_workable(village, network, home, found)
      and is_quickest(network.links_for(vehicle), found.way, home, shelter, found.minute)
      and found.minute + time_taken(found.way) <= due
  }

  claim every sets_out: Int {
    every arrives: Int {
      if arrives <= due and can_go(village, network, vehicle, home, shelter, sets_out, arrives) {
        result is some(found) and sets_out <= found.minute
      }
    }
  }

  found = try last_leg(village, network, vehicle, home, [shelter], due: due)
  way = travel.open_way(network.links_for(vehicle), home, shelter, found.minute)
    else panic("the leg's own way stays open")
  Leg { ..found, way }
}

pub fn Leg.arrives(self) -> Int {
  claim result == @minute + time_taken(@way)

  @minute + @way.sum(link => Int(link.minutes))
}

// The stretch that leaves no time to spare. It's none if what's short is the day or the time for a
// change, and not the way.
pub fn Leg.bottleneck(self) -> Link? {
  stretches = travel.drive(@way, @minute).stretches
  tight = try stretches.first_where(it => it.until == it.link.closes)
  if tight.link.closes < clock.length { tight.link } else { none }
}

// The rest of this file says what the claims mean.

// Whether a trip would succeed by these ways, if it were its vehicle's first.
spec fn would_succeed_first(
  village: Village,
  network: Network,
  trip: Trip,
  to_home: [Link],
  to_shelter: [Link],
) -> Bool {
  village.setup(trip.vehicle).base is some(base)
    and would_succeed(network.links_for(trip.vehicle), trip, base, trip.starts, to_home, to_shelter)
}

// Some trip sets out at just this minute and succeeds. It waits only if `comes_by` gives its start.
pub spec fn is_workable(village: Village, network: Network, home: Int, found: Leg) -> Bool {
  any trip: Trip {
    any to_home: List<Link> { is_trip_for(village, network, home, found, trip, to_home) }
  }
}

spec fn is_trip_for(
  village: Village,
  network: Network,
  home: Int,
  found: Leg,
  trip: Trip,
  to_home: [Link],
) -> Bool {
  (trip.vehicle, trip.home, trip.shelter) == (found.vehicle, home, found.shelter)
    and would_succeed_first(village, network, trip, to_home, found.way)
    and village.setup(trip.vehicle).base is some(base)
    and is_quickest(network.links_for(trip.vehicle), to_home, base, home, trip.starts)
    and loaded_at(trip, trip.starts, to_home) == found.minute
    and gives_way_in(network.links_for(trip.vehicle), base, found, trip, to_home)
    and if found.comes_by is some(starts) {
      trip.starts == starts and trip.waits > 0
    } else {
      trip.waits == 0
    }
}

// The way in is given just when a usual way would close. Otherwise, any of those will do.
spec fn gives_way_in(links: [Link], base: Int, found: Leg, trip: Trip, to_home: [Link]) -> Bool {
  if found.way_in is some(given) {
    return given == to_home and any usual: List<Link> {
      is_usual(links, usual, base, trip.home) and not stays_open(usual, trip.starts)
    }
  }

  every usual: List<Link> {
    if is_usual(links, usual, base, trip.home) {
      stays_open(usual, trip.starts) and loaded_at(trip, trip.starts, usual) == found.minute
    }
  }
}

// A vehicle's first trip could set out and arrive at just these minutes, by some ways or other.
pub spec fn can_go(
  village: Village,
  network: Network,
  vehicle: Vehicle,
  from: Int,
  to: Int,
  sets_out: Int,
  arrives: Int,
) -> Bool {
  opaque

  claim if result { 0 <= sets_out <= arrives <= clock.length }

  prove every way: List<Link> {
    if way.size > 0 and stays_open(way, sets_out) { sets_out + time_taken(way) <= clock.length }
  } by {
    travel.ends_by_dark(way, sets_out)
  }

  from != to and any trip: Trip {
    any to_home: List<Link> {
      any to_shelter: List<Link> {
        (trip.vehicle, trip.home, trip.shelter) == (vehicle, from, to)
          and would_succeed_first(village, network, trip, to_home, to_shelter)
          and sets_out == loaded_at(trip, trip.starts, to_home)
          and arrives == sets_out + time_taken(to_shelter)
      }
    }
  }
}
