// What the committee sketches: places, the routes between them, and its three vehicles.
import ./geometry { Line, Point, Spot, map_height, map_width }
import ./storm { Wind }

pub const most_name_length = 30

pub type Name = Text
  where not it.is_blank() and it.char_count() <= most_name_length,
    "Give a name of up to 30 letters."

pub type FamilySize = Int where 1 <= it <= 99, "A family has from 1 to 99 people."
pub type Seats = Int where 1 <= it <= 999, "A vehicle holds from 1 to 999 people."
pub type Capacity = Int where 0 <= it <= 9999, "A shelter holds from 0 to 9999 people."
pub type TravelTime = Int where 1 <= it <= 480, "Give a time from 1 to 480 minutes."

// `starts_in` is the ordinary shelter that it went to the evening before, if it isn't at home.
pub data Family { key id: Int, name: Name, size: FamilySize, starts_in: Int? = none }

pub type Role =
  | neighborhood(families: List<Family>)
  | shelter(capacity: Capacity)
  // Families change vehicles here, and aren't safe until they've gone on to an ordinary shelter.
  | waiting_shelter(capacity: Capacity)
  | junction

pub data Place { key id: Int, name: Name, spot: Spot, role: Role }

pub table RouteKind | label: Str | is_by_water: Bool | usual_limit: Wind | km_per_hour: F64 {
  road              | "Road"     | false             | 90                | 20.0
  bridge            | "Bridge"   | false             | 70                | 20.0
  crossing          | "Crossing" | true              | 50                | 15.0
}

// A route can be traveled either way. Unless `minutes` is given, its time comes from its length.
pub data Route {
  key id: Int,
  kind: RouteKind,
  from: Int,
  to: Int,
  limit: Wind,
  minutes: TravelTime? = none,
}

pub table Vehicle | label: Str | is_boat: Bool {
  truck           | "Truck"    | false
  first_boat      | "Boat 1"   | true
  second_boat     | "Boat 2"   | true
}

// `base` is where a vehicle starts the drill. It has none until there's a route that it can use,
// and keeps it if the last such route is removed.
pub data Setup { seats: Seats, base: Int? = none }

pub data Village {
  places: List<Place> = [],
  routes: List<Route> = [],
  fleet: [Setup; 3] = [Setup { seats: 16 }, Setup { seats: 10 }, Setup { seats: 8 }],
}

pub fn Vehicle.can_use(self, route: Route) -> Bool { @is_boat == route.kind.is_by_water }

pub fn Role.label(self) -> Str {
  match self {
    :neighborhood(_) => "Neighborhood"
    :shelter(_) => "Shelter"
    :waiting_shelter(_) => "Waiting shelter"
    :junction => "Junction"
  }
}

pub fn Route.touches(self, place: Int) -> Bool { @from == place or @to == place }

pub fn Place.is_neighborhood(self) -> Bool { @role is :neighborhood(_) }

pub fn Place.is_shelter(self) -> Bool { @role is :shelter(_) | :waiting_shelter(_) }

pub fn Place.is_ordinary_shelter(self) -> Bool { @role is :shelter(_) }

pub fn Place.is_for_waiting(self) -> Bool { @role is :waiting_shelter(_) }

// A family changes vehicles at most once, so a trip from a waiting shelter can't go to another.
pub fn Place.may_send_to(self, shelter: Place) -> Bool {
  if @is_for_waiting() { return shelter.is_ordinary_shelter() }
  @is_neighborhood() and shelter.is_shelter()
}

pub fn Place.families(self) -> List<Family> {
  if @role is :neighborhood(families) { families } else { [] }
}

pub fn Place.population(self) -> Int { people_in(@families()) }

pub fn Place.capacity(self) -> Capacity {
  if @role is :shelter(capacity) | :waiting_shelter(capacity) { capacity } else { 0 }
}

pub fn Place.set_capacity(edit self, holds: Capacity) {
  if edit @role is :shelter(capacity) | :waiting_shelter(capacity) { capacity = holds }
}

pub fn people_in(families: [Family]) -> Int { families.sum(family => Int(family.size)) }

pub fn Village.find_place(self, id: Int) -> edit Place? { @places.first_where(it => it.id == id) }

pub fn Village.find_route(self, id: Int) -> edit Route? { @routes.first_where(it => it.id == id) }

pub fn Village.place(self, id: Int) -> edit Place {
  @find_place(id) else panic("no place has this id")
}

pub fn Village.route(self, id: Int) -> edit Route {
  @find_route(id) else panic("no route has this id")
}

pub fn Village.setup(self, vehicle: Vehicle) -> edit Setup { @fleet[Int(vehicle)] }

pub fn Village.neighborhoods(self) -> List<Place> { @places.filter(it => it.is_neighborhood()) }

pub fn Village.shelters(self) -> List<Place> { @places.filter(it => it.is_shelter()) }

pub fn Village.ordinary_shelters(self) -> List<Place> {
  @places.filter(it => it.is_ordinary_shelter())
}

pub fn Village.waiting_shelters(self) -> List<Place> { @places.filter(it => it.is_for_waiting()) }

// The shelters that a trip from this place may go to.
pub fn Village.destinations_from(self, place: Place) -> List<Place> {
  @places.filter(it => place.may_send_to(it))
}

pub fn Village.is_for_waiting(self, id: Int) -> Bool {
  @find_place(id) is some(place) and place.is_for_waiting()
}

pub fn Village.population(self) -> Int { @places.sum(place => place.population()) }

// The families that start in a shelter, in their listed order.
pub fn Village.already_sheltered(self) -> List<Family> {
  @places.flat_map(place => place.families()).filter(family => family.starts_in is not none)
}

pub fn people_starting_in(families: [Family], shelter: Int) -> Int {
  families.sum(family => if family.starts_in == shelter { Int(family.size) } else { 0 })
}

// A shelter in which more people would start than it holds.
pub fn Village.overfilled_shelter(self) -> read Place? {
  families = @already_sheltered()
  @places.first_where(it => people_starting_in(families, it.id) > it.capacity())
}

// Each family starts at home, or in an ordinary shelter that holds all who start there.
pub fn Village.can_start(self) -> Bool {
  @overfilled_shelter() is none and @already_sheltered().all(family => {
    family.starts_in is some(id) and @find_place(id) is some(place) and place.is_ordinary_shelter()
  })
}

// The places where a vehicle could be kept, which are the ends of the routes that it can use.
pub fn Village.stops_for(self, vehicle: Vehicle) -> List<Place> {
  @places.filter(place => @routes.any(route => vehicle.can_use(route) and route.touches(place.id)))
}

// Whether a vehicle on this route could take another between the same two places.
pub fn Village.has_twin(self, route: Route) -> Bool {
  @routes.any(
    other => other.id != route.id
      and other.kind.is_by_water == route.kind.is_by_water
      and other.touches(route.from)
      and other.touches(route.to)
  )
}

// The spot nearest to a point that's clear of every place, or on a crowded map, the clearest one.
pub fn Village.free_spot(self, near: Point) -> Spot {
  (step, clearance) = (50, 100.0)
  var spots = List<Spot>()
  for x in step..map_width by step {
    for y in step..map_height by step { spots.push(Spot { x, y }) }
  }

  nearest_first = spots.sorted_by(spot => spot.point().distance_to(near))
  nearest_first.min_by(spot => {
    gaps = @places.map(place => place.spot.point().distance_to(spot.point()))
    -min(gaps.min() else clearance, clearance)
  }) else panic("the map has spots")
}

pub fn Village.line_of(self, route: Route) -> Line { @line_between(route.from, route.to) }

pub fn Village.line_between(self, from: Int, to: Int) -> Line {
  Line { from: @place(from).spot.point(), to: @place(to).spot.point() }
}

pub fn Village.km_of(self, route: Route) -> F64 {
  @line_of(route).length() / F64(geometry.units_per_km)
}

pub fn Village.minutes_by_length(self, route: Route) -> TravelTime {
  (@km_of(route) * 60.0 / route.kind.km_per_hour).ceil().to_int_clamped(1, 480)
}

pub fn Village.minutes_of(self, route: Route) -> TravelTime {
  route.minutes else @minutes_by_length(route)
}

// Such as "Baybay–School road".
pub fn Village.name_of(self, route: Route) -> Text {
  "{@place(route.from).name}–{@place(route.to).name} {route.kind.name}"
}
