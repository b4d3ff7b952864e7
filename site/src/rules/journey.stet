// What becomes of each trip on a vehicle's track. Who's aboard makes no difference here.
import ./clock { Minute }
import ./geometry { Point }
import ./network { Network }
import ./travel { Halt, Link, Stretch, stays_open, time_taken }
import ./village { Vehicle, Village }

pub const boarding_minutes = 10

pub type Wait = Int where 0 <= it <= clock.length, "Give a wait from 0 to 480 minutes."

// The vehicle goes from wherever it is to the neighborhood `home`, waits there if it's told to, and
// takes people from there to `shelter`.
pub data Trip {
  key id: Int,
  vehicle: Vehicle,
  starts: Minute,
  home: Int,
  shelter: Int,
  waits: Wait = 0,
}

pub type Outcome =
  | completed
  // It's empty, and finds the way ahead closed. It can make its next trip from there.
  | called_off(Halt)
  // It's on a route that closes, or is cut off after setting out for the shelter. It stays there.
  | caught(Halt)
  | no_route
  | no_vehicle

pub data Journey {
  trip: Trip,
  // This is later than the trip's own start if the vehicle is still busy then.
  starts: Int,
  ends: Int,
  outcome: Outcome,
  fetching: List<Stretch> = [],
  // When it leaves the neighborhood for the shelter, if it does.
  sets_out: Int? = none,
  carrying: List<Stretch> = [],
}

// A vehicle makes its trips one at a time, in the order of their starts.
pub fn follow_track(
  village: Village,
  network: Network,
  vehicle: Vehicle,
  trips: [Trip],
) -> List<Journey> {
  var journeys = List<Journey>(), place = village.setup(vehicle).base, free_at = 0
  for trip in trips.filter(it => it.vehicle == vehicle).sorted_by(it => it.starts) {
    journey = attempt(trip, network.links_for(vehicle), place, max(free_at, trip.starts))
    free_at = journey.ends
    place = match journey.outcome {
      :completed => trip.shelter
      :called_off(halt) => halt.link.from
      :caught(_) => none
      :no_route | :no_vehicle => place
    }

    journeys.push(journey)
  }

  journeys
}

fn attempt(trip: Trip, links: [Link], place: Int?, starts: Int) -> Journey {
  not_made = Journey { trip, starts, ends: starts, outcome: :no_route }
  from = place else return Journey { ..not_made, outcome: :no_vehicle }
  to_home = choose_way(links, from, trip.home, starts) else return not_made
  sets_out = starts + to_home.sum(link => Int(link.minutes)) + trip.waits + boarding_minutes
  to_shelter = choose_way(links, trip.home, trip.shelter, sets_out) else return not_made
  play_out(trip, starts, to_home, to_shelter)
}

// If no way will stay open, the drill plays out the usual one, to show where the trip fails.
fn choose_way(links: [Link], from: Int, to: Int, leaves: Int) -> List<Link>? {
  if travel.open_way(links, from, to, leaves) is some(way) { return way }
  travel.usual_way(links, from, to)
}

fn play_out(trip: Trip, starts: Int, to_home: [Link], to_shelter: [Link]) -> Journey {
  // A trip succeeds just when each stretch stays open for the whole time that the vehicle is on it.
  spec loaded_at = starts + time_taken(to_home) + trip.waits + boarding_minutes
  claim (result.outcome is :completed)
    == (stays_open(to_home, starts) and stays_open(to_shelter, loaded_at))

  fetch = travel.drive(to_home, starts)
  so_far = Journey {
    trip,
    starts,
    ends: fetch.ends,
    outcome: :completed,
    fetching: fetch.stretches,
  }

  if fetch.halt is some(halt) {
    return Journey {
      ..so_far,
      outcome: if halt.is_partway { :caught(halt) } else { :called_off(halt) },
    }
  }

  sets_out = fetch.ends + trip.waits + boarding_minutes
  carry = travel.drive(to_shelter, sets_out)
  if carry.halt is some(halt) and carry.stretches.is_empty() {
    return Journey { ..so_far, ends: sets_out, outcome: :called_off(halt) }
  }

  outcome: Outcome = if carry.halt is some(halt) { :caught(halt) } else { :completed }
  Journey { ..so_far, ends: carry.ends, outcome, sets_out, carrying: carry.stretches }
}

// Where a vehicle is, given the journeys of its track. It's nowhere if it has no base.
pub fn position(village: Village, vehicle: Vehicle, journeys: [Journey], minute: Int) -> Point? {
  stretches =
    journeys.filter(it => it.trip.vehicle == vehicle).flat_map(it => it.fetching + it.carrying)
  if stretches.last_where(it => it.enters <= minute) is some(stretch) {
    fraction = F64(min(minute, stretch.until) - stretch.enters) / F64(stretch.link.minutes)
    return village.line_between(stretch.link.from, stretch.link.to).point_at(fraction)
  }

  village.place(try village.setup(vehicle).base).spot.point()
}
