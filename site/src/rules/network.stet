// A village's routes under one storm.
import ./clock { Minute }
import ./travel { Link }
import ./village { Vehicle, Village }
import ./weather { Weather }

pub type Network { closings: Map<Int, Minute>, by_land: List<Link>, by_water: List<Link> }

pub fn Network.new(village: Village, weather: Weather) -> Network {
  var network = Network { closings: Map(), by_land: [], by_water: [] }
  for route in village.routes {
    closes = weather.closing_minute(village.line_of(route), route.limit)
    minutes = village.minutes_of(route)
    network.closings[route.id] = closes

    edit links = if route.kind.is_by_water { network.by_water } else { network.by_land }
    links.push(Link { route: route.id, from: route.from, to: route.to, minutes, closes })
    links.push(Link { route: route.id, from: route.to, to: route.from, minutes, closes })
  }

  network
}

pub fn Network.links_for(self, vehicle: Vehicle) -> [Link] {
  if vehicle.is_boat { @by_water } else { @by_land }
}

// It's none for a route that stays open for the whole drill.
pub fn Network.closing_of(self, route: Int) -> Minute? {
  closes = try @closings.get(route)
  if closes < clock.length { closes } else { none }
}

pub fn Network.is_closed(self, route: Int, minute: Int) -> Bool {
  @closing_of(route) is some(closes) and closes <= minute
}

// How long a vehicle takes between two places on a calm day, if it can get there at all.
pub fn Network.usual_minutes(self, vehicle: Vehicle, from: Int, to: Int) -> Int? {
  way = try travel.usual_way(@links_for(vehicle), from, to)
  way.sum(link => Int(link.minutes))
}
