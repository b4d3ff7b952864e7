// A slow, plain model of the README's rules. It tries every way and reads the wind minute by
// minute, and shares nothing with the code that it checks but the wind and each route's travel
// time.
import ./village { Route, Vehicle, Village }
import ./weather { Weather }

pub const day = 480
pub const boarding = 10

pub data Hop { route: Int, from: Int, to: Int, minutes: Int, closes: Int }

// The drill's end stops a vehicle just as a closing does.
fn closes(village: Village, weather: Weather, route: Route) -> Int {
  var minute = -weather.variation.earlier
  while minute < day and weather.wind_on(village.line_of(route), minute) < route.limit {
    minute += 1
  }

  max(minute, 0)
}

pub fn hops_for(village: Village, weather: Weather, vehicle: Vehicle) -> List<Hop> {
  village.routes.filter(it => (it.kind == :crossing) == (vehicle != :truck)).flat_map(route => {
    out = Hop {
      route: route.id,
      from: route.from,
      to: route.to,
      minutes: village.minutes_of(route),
      closes: closes(village, weather, route),
    }

    [out, Hop { ..out, from: route.to, to: route.from }]
  })
}

// Every way between two places that doesn't come back on itself.
pub fn ways(hops: [Hop], from: Int, to: Int) -> List<List<Hop>> {
  if from == to { return [[]] }
  remaining = hops.filter(it => it.to != from and it.from != from)
  hops
    .filter(it => it.from == from)
    .flat_map(first => { ways(remaining, first.to, to).map(rest => [first] + rest) })
}

pub fn minutes_of(way: [Hop]) -> Int { way.sum(hop => hop.minutes) }

// How a drive ends. The vehicle is at no place if it's partway along a route.
pub data Stop { minute: Int, place: Int?, has_arrived: Bool }

pub fn follow(way: [Hop], from: Int, leaves: Int) -> Stop {
  var minute = leaves, place = from
  for hop in way {
    for done in 0..hop.minutes {
      if minute >= hop.closes {
        return Stop { minute, place: if done == 0 { place } else { none }, has_arrived: false }
      }

      minute += 1
    }

    place = hop.to
  }

  Stop { minute, place, has_arrived: true }
}

// The ways that a driver might take, which are several only if they're equally quick.
pub fn choices(hops: [Hop], from: Int, to: Int, leaves: Int) -> List<List<Hop>> {
  all = ways(hops, from, to)
  open = all.filter(way => follow(way, from, leaves).has_arrived)
  offered = if open.is_empty() { all } else { open }
  least = offered.map(way => minutes_of(way)).min()
  offered.filter(way => minutes_of(way) == least)
}
