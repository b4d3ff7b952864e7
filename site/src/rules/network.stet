// A village's routes under one storm.
import ./clock { Minute }
import ./travel { Link }
import ./village { Route, Vehicle, Village }
import ./weather { Weather }

pub type Network { closings: Map<Int, Minute>, by_land: List<Link>, by_water: List<Link> }

// The truck's links are the roads and bridges, and a boat's are the crossings.
pub spec fn links_in(village: Village, weather: Weather, vehicle: Vehicle) -> [Link] {
  links_along(village, weather, village.routes, vehicle != :truck)
}

// Each route goes both ways, with its own travel and closing times.
spec fn links_along(village: Village, weather: Weather, routes: [Route], by_water: Bool) -> [Link] {
  routes.filter(route => (route.kind == :crossing) == by_water).flat_map(route => {
    minutes = village.minutes_of(route)
    closes = weather.closing_minute(village.line_of(route), route.limit)
    [
      Link { route: route.id, from: route.from, to: route.to, minutes, closes },
      Link { route: route.id, from: route.to, to: route.from, minutes, closes },
    ]
  })
}

// Until a link closes, the wind on its route is under the route's limit.
pub spec fn is_safe_while_open(village: Village, weather: Weather, link: Link) -> Bool {
  any route in village.routes {
    route.id == link.route
      and route.touches(link.from)
      and route.touches(link.to)
      and every minute in 0..link.closes {
        weather.wind_on(village.line_of(route), minute) < route.limit
      }
  }
}

// The closing times that the page shows, which are looked up by a route's id, are the routes' own.
pub spec fn shows_closings(village: Village, weather: Weather, network: Network) -> Bool {
  every asked in village.routes {
    any route in village.routes {
      closes = weather.closing_minute(village.line_of(route), route.limit)
      route.id == asked.id
        and network.closing_of(asked.id) == if closes < clock.length { some(closes) } else { none }
    }
  }
}

pub fn Network.new(village: Village, weather: Weather) -> Network {
  claim every vehicle: Vehicle {
    result.links_for(vehicle) == links_in(village, weather, vehicle)
  }

  claim every vehicle: Vehicle {
    every link in result.links_for(vehicle) { is_safe_while_open(village, weather, link) }
  }

  claim shows_closings(village, weather, result)

  var network = Network { closings: Map(), by_land: [], by_water: [] }
  for i, route in village.routes {
    invariant network.by_land == links_along(village, weather, village.routes[..i], false)
    invariant network.by_water == links_along(village, weather, village.routes[..i], true)

    closes = weather.closing_minute(village.line_of(route), route.limit)
    minutes = village.minutes_of(route)
    network.closings[route.id] = closes

    edit links = if route.kind.is_by_water { network.by_water } else { network.by_land }
    links.push(Link { route: route.id, from: route.from, to: route.to, minutes, closes })
    links.push(Link { route: route.id, from: route.to, to: route.from, minutes, closes })
  }

  network
}

pub fn Network.links_for(self, vehicle: Vehicle) -> [Link] {
  if vehicle.is_boat { @by_water } else { @by_land }
}

// It's none for a route that stays open for the whole drill.
pub fn Network.closing_of(self, route: Int) -> Minute? {
  closes = try @closings.get(route)
  if closes < clock.length { closes } else { none }
}

pub fn Network.is_closed(self, route: Int, minute: Int) -> Bool {
  @closing_of(route) is some(closes) and closes <= minute
}

// How long a vehicle takes between two places on a calm day, if it can get there at all.
pub fn Network.usual_minutes(self, vehicle: Vehicle, from: Int, to: Int) -> Int? {
  claim (result is not none) == travel.are_joined(@links_for(vehicle), from, to)

  way = try travel.usual_way(@links_for(vehicle), from, to)
  way.sum(link => Int(link.minutes))
}
