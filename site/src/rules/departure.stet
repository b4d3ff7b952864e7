// The latest workable departure for a neighborhood: the last minute at which a load of its people
// can set out and still reach a shelter.
import ./clock { Minute }
import ./journey { boarding_minutes }
import ./latest
import ./network { Network }
import ./roll { Roll }
import ./travel { Link }
import ./village { Place, Vehicle, Village }

pub data Departure {
  minute: Int,
  vehicle: Vehicle,
  shelter: Int,
  way: List<Link>,
  // If the way in closes sooner, the vehicle has to leave its base by this minute, and then wait.
  comes_by: Int?,
}

pub type LastDeparture =
  | by(Departure)
  // The storm closes every way before a vehicle could come and go.
  | cut_off
  // Every shelter that it could reach is too small, or is filled by other neighborhoods.
  | no_room
  | no_route

// `planned` is where the plan leaves everyone, which says what room the shelters have left.
pub fn last_departure(
  village: Village,
  network: Network,
  planned: Roll,
  home: Place,
) -> LastDeparture {
  serving =
    Vehicle.all.filter(it => not shelters_in_reach(village, network, it, home.id).is_empty())
  most_seats = serving.map(it => Int(village.setup(it).seats)).max() else return :no_route

  // A time is no use to a family that wouldn't fit, so it has to suit the largest that can travel.
  sizes = home.families().map(family => Int(family.size))
  needed = sizes.filter(size => size <= most_seats).max() else 1

  var options = List<Departure>(), has_room = false
  for vehicle in serving.filter(it => village.setup(it).seats >= needed) {
    goals = shelters_in_reach(village, network, vehicle, home.id)
      .filter(shelter => room_for(home.id, shelter, planned) >= needed)
      .map(shelter => shelter.id)
    has_room = has_room or not goals.is_empty()
    if last_by(village, network, vehicle, home.id, goals) is some(option) { options.push(option) }
  }

  if options.min_by(it => -it.minute) is some(best) { return :by(best) }
  if has_room { :cut_off } else { :no_room }
}

// The shelters that a vehicle could take a neighborhood's people to on a calm day.
pub fn shelters_in_reach(
  village: Village,
  network: Network,
  vehicle: Vehicle,
  home: Int,
) -> List<Place> {
  base = village.setup(vehicle).base else return []
  if network.usual_minutes(vehicle, base, home) is none { return [] }
  village.shelters().filter(shelter => network.usual_minutes(vehicle, home, shelter.id) is not none)
}

fn room_for(home: Int, shelter: Place, planned: Roll) -> Int {
  shelter.capacity()
    - planned.people(it => it.home != home and it.whereabouts == :sheltered(shelter.id))
}

fn last_by(
  village: Village,
  network: Network,
  vehicle: Vehicle,
  home: Int,
  goals: [Int],
) -> Departure? {
  links = network.links_for(vehicle)
  chance = try latest.last_chance(links, home, goals)

  // The vehicle also has to be able to come from its base, and be boarded, by then.
  base = try village.setup(vehicle).base
  needed_by = try Minute.of(chance.leaves - boarding_minutes)
  last_start = (try latest.last_chance(links, base, [home], due: needed_by)).leaves
  has_to_wait = (try boarded_at(links, base, home, last_start)) < chance.leaves
  Departure {
    minute: chance.leaves,
    vehicle,
    shelter: chance.goal,
    way: chance.way,
    comes_by: if has_to_wait { last_start } else { none },
  }
}

// The soonest that a vehicle which leaves its base at `starts` could be ready to set out again.
fn boarded_at(links: [Link], base: Int, home: Int, starts: Int) -> Int? {
  travel.drive(try travel.open_way(links, base, home, starts), starts).ends + boarding_minutes
}

// The stretch that leaves no time to spare. It's none if what's short is the day, and not the way.
pub fn Departure.bottleneck(self) -> Link? {
  stretches = travel.drive(@way, @minute).stretches
  tight = try stretches.first_where(it => it.until == it.link.closes)
  if tight.link.closes < clock.length { tight.link } else { none }
}
