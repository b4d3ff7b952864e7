// What becomes of each trip on a vehicle's track. Who's aboard makes no difference here.
import ./clock { Minute }
import ./geometry { Point }
import ./network { Network }
import ./travel {
  Halt, Link, Stretch, are_on_time, gets_through, is_quickest, leads, stays_open, time_taken,
  way_of,
}
import ./village { Vehicle, Village }

pub const boarding_minutes = 10

pub type Wait = Int where 0 <= it <= clock.length, "Give a wait from 0 to 480 minutes."

// The vehicle goes from wherever it is to its pick-up, `home`, which is a neighborhood or a waiting
// shelter. It waits there if it's told to, and takes people from there to `shelter`.
pub data Trip {
  key id: Int,
  vehicle: Vehicle,
  starts: Minute,
  home: Int,
  shelter: Int,
  waits: Wait = 0,
}

pub type Outcome =
  | completed
  // It's empty, and finds the way ahead closed. It can make its next trip from there.
  | called_off(Halt)
  // It's on a route that closes, or is cut off after setting out for the shelter. It stays there.
  | caught(Halt)
  | no_route
  | no_vehicle

pub data Journey {
  trip: Trip,
  // This is later than the trip's own start if the vehicle is still busy then.
  starts: Int,
  ends: Int,
  outcome: Outcome,
  fetching: List<Stretch> = [],
  // When it leaves `home` for the shelter, if it does.
  sets_out: Int? = none,
  carrying: List<Stretch> = [],
}

pub spec fn loaded_at(trip: Trip, starts: Int, to_home: [Link]) -> Int {
  starts + time_taken(to_home) + trip.waits + boarding_minutes
}

// Whether a trip that took these two ways would find each stretch open for as long as it was on it.
pub spec fn would_succeed(
  links: [Link],
  trip: Trip,
  from: Int,
  starts: Int,
  to_home: [Link],
  to_shelter: [Link],
) -> Bool {
  gets_through(links, to_home, from, trip.home, starts)
    and gets_through(links, to_shelter, trip.home, trip.shelter, loaded_at(trip, starts, to_home))
}

// The journey went all the way by the quickest open ways, and the times that it gives are right.
spec fn went_through(links: [Link], from: Int, made: Journey) -> Bool {
  sets_out = loaded_at(made.trip, made.starts, way_of(made.fetching))
  would_succeed(links, made.trip, from, made.starts, way_of(made.fetching), way_of(made.carrying))
    and made.sets_out is some(minute)
    and minute == sets_out
    and made.ends == sets_out + time_taken(way_of(made.carrying))
    and are_on_time(made.fetching, made.starts)
    and are_on_time(made.carrying, sets_out)
    and is_quickest(links, way_of(made.fetching), from, made.trip.home, made.starts)
    and is_quickest(links, way_of(made.carrying), made.trip.home, made.trip.shelter, sets_out)
}

// The brief's rule, for a vehicle that's at `place`. A trip succeeds only by ways that stay open,
// and fails only if there are none.
spec fn is_fair(links: [Link], place: Int?, made: Journey) -> Bool {
  from = place else return made.outcome is :no_vehicle
  if made.outcome is :completed { return went_through(links, from, made) }

  // One that's turned back is where its stretches took it.
  if made.outcome is :called_off(halt)
      and not leads(links, way_of(made.fetching), from, halt.link.from) {
    return false
  }

  every to_home: List<Link> {
    every to_shelter: List<Link> {
      not would_succeed(links, made.trip, from, made.starts, to_home, to_shelter)
    }
  }
}

// Even a trip that fails keeps to the vehicle's own links, and is on none before it's due to start.
pub spec fn keeps_to(links: [Link], made: Journey) -> Bool {
  every stretch in made.fetching + made.carrying {
    links.has(stretch.link) and made.trip.starts <= stretch.enters
  }
}

// Boarding takes time, and a vehicle that has set out either arrives or is caught.
pub spec fn is_in_order(made: Journey) -> Bool {
  sets_out = made.sets_out else return made.starts <= made.ends and made.outcome is not :completed
  made.starts < sets_out <= made.ends
    and made.outcome is :completed | :caught(_)
    and (made.trip.home == made.trip.shelter or sets_out < made.ends <= clock.length)
}

// Where a vehicle's next trip starts from. It's none if it has no base, or has been caught.
spec fn place_after(base: Int?, journeys: [Journey]) -> Int? {
  last = journeys.last() else return base
  match last.outcome {
    :completed => last.trip.shelter
    :called_off(halt) => halt.link.from
    :caught(_) => none
    :no_route | :no_vehicle => place_after(base, journeys[..journeys.size - 1])
  }
}

// Each trip starts as soon as it's due and the vehicle is free, from where the last one left it.
pub spec fn is_fair_track(links: [Link], base: Int?, journeys: [Journey]) -> Bool {
  every i, made in journeys {
    made.starts == max(made.trip.starts, if i == 0 { 0 } else { journeys[i - 1].ends })
      and is_fair(links, place_after(base, journeys[..i]), made)
  }
}

// A vehicle makes its trips one at a time, in the order of their starts.
pub fn follow_track(
  village: Village,
  network: Network,
  vehicle: Vehicle,
  trips: [Trip],
) -> List<Journey> {
  spec links = network.links_for(vehicle)
  claim is_permutation(result.map(it => it.trip), trips.filter(it => it.vehicle == vehicle))
  claim every i in 1..result.size { result[i - 1].trip.starts <= result[i].trip.starts }
  claim is_fair_track(links, village.setup(vehicle).base, result)
  claim every made in result {
    made.trip.vehicle == vehicle and keeps_to(links, made) and is_in_order(made)
  }

  claim every i, made in result {
    every earlier in result[..i] { earlier.ends <= made.starts }
  }

  var journeys = List<Journey>(), place = village.setup(vehicle).base, free_at = 0
  in_order = trips.filter(it => it.vehicle == vehicle).sorted_by(it => it.starts)
  for i, trip in in_order {
    invariant journeys.map(it => it.trip) == in_order[..i]
    invariant place == place_after(village.setup(vehicle).base, journeys)
    invariant free_at == (journeys.last()?.ends else 0)

    journey = attempt(trip, network.links_for(vehicle), place, max(free_at, trip.starts))
    free_at = journey.ends
    place = match journey.outcome {
      :completed => trip.shelter
      :called_off(halt) => halt.link.from
      :caught(_) => none
      :no_route | :no_vehicle => place
    }

    journeys.push(journey)
  }

  journeys
}

fn attempt(trip: Trip, links: [Link], place: Int?, starts: Int) -> Journey {
  proved require starts >= trip.starts
  claim result.trip == trip and result.starts == starts
  claim is_fair(links, place, result)
  claim keeps_to(links, result) and is_in_order(result)

  not_made = Journey { trip, starts, ends: starts, outcome: :no_route }
  from = place else return Journey { ..not_made, outcome: :no_vehicle }
  to_home = choose_way(links, from, trip.home, starts) else return not_made
  sets_out = starts + to_home.sum(link => Int(link.minutes)) + trip.waits + boarding_minutes
  to_shelter = choose_way(links, trip.home, trip.shelter, sets_out) else return not_made

  // No other way gets to the pick-up sooner, so none leaves more time for the way out.
  prove every other_in: List<Link> {
    every other_out: List<Link> {
      if would_succeed(links, trip, from, starts, other_in, other_out) {
        would_succeed(links, trip, from, starts, to_home, to_shelter)
      }
    }
  } by {
    travel.sooner_is_safe(other_out, sets_out, loaded_at(trip, starts, other_in))
  }

  made = play_out(trip, starts, to_home, to_shelter)
  proof travel.stops_short(links, to_home, from, trip.home, made.fetching.size)
  made
}

// If no way will stay open, the drill plays out the usual one, to show where the trip fails.
fn choose_way(links: [Link], from: Int, to: Int, leaves: Int) -> List<Link>? {
  claim if result is some(way) { leads(links, way, from, to) }
  claim every other: List<Link> {
    if gets_through(links, other, from, to, leaves) {
      result is some(way) and stays_open(way, leaves) and time_taken(way) <= time_taken(other)
    }
  }

  if travel.open_way(links, from, to, leaves) is some(way) { return way }
  travel.usual_way(links, from, to)
}

fn play_out(trip: Trip, starts: Int, to_home: [Link], to_shelter: [Link]) -> Journey {
  // A trip succeeds just when each stretch stays open for the whole time that the vehicle is on it.
  claim (result.outcome is :completed)
    == (stays_open(to_home, starts) and stays_open(to_shelter, loaded_at(trip, starts, to_home)))

  fetch = travel.drive(to_home, starts)
  so_far = Journey {
    trip,
    starts,
    ends: fetch.ends,
    outcome: :completed,
    fetching: fetch.stretches,
  }

  if fetch.halt is some(halt) {
    return Journey {
      ..so_far,
      outcome: if halt.is_partway { :caught(halt) } else { :called_off(halt) },
    }
  }

  sets_out = fetch.ends + trip.waits + boarding_minutes
  carry = travel.drive(to_shelter, sets_out)
  if carry.halt is some(halt) and carry.stretches.is_empty() {
    return Journey { ..so_far, ends: sets_out, outcome: :called_off(halt) }
  }

  outcome: Outcome = if carry.halt is some(halt) { :caught(halt) } else { :completed }
  Journey { ..so_far, ends: carry.ends, outcome, sets_out, carrying: carry.stretches }
}

// The ids of the routes that it takes to the pick-up, and of those that it takes from there.
pub fn Journey.routes(self) -> (List<Int>, List<Int>) {
  (@fetching.map(it => it.link.route), @carrying.map(it => it.link.route))
}

// Where a vehicle is, given the journeys of its track. It's nowhere if it has no base.
pub fn position(village: Village, vehicle: Vehicle, journeys: [Journey], minute: Int) -> Point? {
  stretches =
    journeys.filter(it => it.trip.vehicle == vehicle).flat_map(it => it.fetching + it.carrying)
  if stretches.last_where(it => it.enters <= minute) is some(stretch) {
    fraction = F64(min(minute, stretch.until) - stretch.enters) / F64(stretch.link.minutes)
    return village.line_between(stretch.link.from, stretch.link.to).point_at(fraction)
  }

  village.place(try village.setup(vehicle).base).spot.point()
}
