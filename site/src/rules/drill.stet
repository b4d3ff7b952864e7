// The document that's edited and saved: a village, a storm and a plan of trips.
import json { Json }
import ./clock
import ./geometry { Spot }
import ./journey { Journey, Trip }
import ./storm { Keyframe, Storm }
import ./village { Family, FamilySize, Name, Place, Role, Route, RouteKind, Vehicle, Village }
import ./weather { Variation }

const id_limit = 1_000_000_000

// `worse` is how much earlier and wider the other storms are that the plan is tried against.
pub data Drill {
  title: Name,
  village: Village = Village {},
  storm: Storm,
  trips: List<Trip> = [],
  worse: Variation = Variation { earlier: 45, wider: 20 },
}

pub Drill is Json

pub fn blank() -> Drill {
  var storm = Storm(Keyframe { minute: 0, eye: Spot { x: 920, y: 520 }, radius: 160, peak: 90 })
  storm.set(Keyframe { minute: 480, eye: Spot { x: 400, y: 280 }, radius: 460, peak: 160 })
  Drill { title: "Untitled drill", storm }
}

// Returns none unless the text is a drill whose parts all fit together.
pub fn from_text(text: Str) -> Drill? {
  drill = try json.try_decode<Drill>(text)
  if drill.is_sound() { drill } else { none }
}

pub fn Drill.is_sound(self) -> Bool {
  ids = @ids()
  is_place = Set.of(@village.places.map(place => place.id))
  Set.of(ids).size == ids.size
    and ids.all(id => 0 <= id < id_limit)
    and @village.routes.all(
      it => it.from != it.to and is_place.has(it.from) and is_place.has(it.to)
    )
    and @village.fleet.all(it => if it.base is some(base) { is_place.has(base) } else { true })
    and @village.can_start()
    and @trips.all(trip => @can_make(trip))
}

fn Drill.can_make(self, trip: Trip) -> Bool {
  @village.find_place(trip.home) is some(home)
    and @village.find_place(trip.shelter) is some(shelter)
    and home.may_send_to(shelter)
}

fn Drill.ids(self) -> List<Int> {
  @village.places.flat_map(place => [place.id] + place.families().map(family => family.id))
    + @village.routes.map(route => route.id)
    + @trips.map(trip => trip.id)
}

pub fn Drill.next_id(self) -> Int {
  ids = @ids()
  var id = (ids.max() else 0) + 1
  if id < id_limit { return id }

  // A file may have used the largest id, and a drill with a larger one couldn't be read back.
  id = 1
  while ids.has(id) { id += 1 }
  id
}

// Returns the new place's id. A place starts with a name such as "Shelter 2".
pub fn Drill.add_place(edit self, role: Role, spot: Spot) -> Int {
  noun = role.label()
  var number = 1
  while @village.places.any(place => place.name == "{noun} {number}") { number += 1 }

  id = @next_id()
  @village.places.push(Place { id, name: "{noun} {number}", spot, role })
  id
}

// Its routes and trips go with it, and the families that started there start at home.
pub fn Drill.remove_place(edit self, id: Int) {
  @send_home_from(id)
  @village.places.retain(place => place.id != id)
  @village.routes.retain(route => not route.touches(id))
  @trips.retain(trip => trip.home != id and trip.shelter != id)
  @find_bases()
}

// Makes a shelter only for waiting, or ordinary again, and removes the trips that this rules out.
// Nobody starts in a waiting shelter.
pub fn Drill.set_waiting(edit self, id: Int, is_for_waiting: Bool) {
  if is_for_waiting { @send_home_from(id) }
  if edit @village.find_place(id) is some(place) and place.is_shelter() {
    holds = place.capacity()
    place.role = if is_for_waiting { :waiting_shelter(holds) } else { :shelter(holds) }
  }

  @trips = @trips.filter(trip => @can_make(trip))
}

fn Drill.send_home_from(edit self, shelter: Int) {
  for edit place in @village.places {
    if edit place.role is :neighborhood(families) {
      for edit family in families {
        if family.starts_in == shelter { family.starts_in = none }
      }
    }
  }
}

// Returns the new route's id, or none if there's nothing to join, or a route of that kind does so.
pub fn Drill.connect(edit self, kind: RouteKind, from: Int, to: Int) -> Int? {
  if from == to or @village.find_place(from) is none or @village.find_place(to) is none {
    return none
  }

  if @village.routes.any(it => it.kind == kind and it.touches(from) and it.touches(to)) {
    return none
  }

  id = @next_id()
  @village.routes.push(Route { id, kind, from, to, limit: kind.usual_limit })
  @find_bases()
  id
}

pub fn Drill.remove_route(edit self, id: Int) {
  @village.routes.retain(route => route.id != id)
  @find_bases()
}

// Moves each vehicle whose base has no route to a place that has one. If no place has, the vehicle
// stays where it is, in case its route is being drawn again.
fn Drill.find_bases(edit self) {
  for vehicle in Vehicle.all {
    stops = @village.stops_for(vehicle).map(place => place.id)
    can_stay = @village.setup(vehicle).base is some(base)
      and @village.find_place(base) is not none
      and (stops.is_empty() or stops.has(base))
    if not can_stay { @village.setup(vehicle).base = stops.first() }
  }
}

pub fn Drill.add_family(edit self, home: Int, name: Name, size: FamilySize) {
  id = @next_id()
  @change_families(home, families => families.push(Family { id, name, size }))
}

pub fn Drill.change_families(edit self, home: Int, change: fn(edit List<Family>)) {
  if edit @village.find_place(home) is some(place) {
    if edit place.role is :neighborhood(families) { change(edit families) }
  }
}

// Gives the trip an id and returns that, unless no trip may go between those two places.
pub fn Drill.add_trip(edit self, trip: Trip) -> Int? {
  if not @can_make(trip) { return none }
  id = @next_id()
  @trips.push(Trip { ..trip, id })
  id
}

pub fn Drill.find_trip(self, id: Int) -> edit Trip? { @trips.first_where(trip => trip.id == id) }

// Moves a trip along its track from where it's seen to start, which `journeys` gives. Those may be
// held up by a worse storm, so no more of their delay goes into the plan than it takes to do that.
pub fn Drill.shift_trip(edit self, id: Int, minutes: Int, journeys: [Journey]) {
  index = journeys.find_where(it => it.trip.id == id) else return
  seen = journeys[index]
  aimed_at = clock.nearest(seen.starts + minutes)
  if minutes < 0 { @start_trip_at(id, min(aimed_at, seen.trip.starts)) }
  if minutes <= 0 { return }
  @start_trip_at(id, aimed_at)

  // The trips that are waiting behind it have to be due after it, or it would jump past them.
  var last_due: Int = aimed_at
  for made in journeys[index + 1..] {
    if made.trip.vehicle != seen.trip.vehicle or made.starts <= aimed_at { continue }
    if made.trip.starts > last_due { break }
    last_due += 1
    @start_trip_at(made.trip.id, last_due)
  }
}

fn Drill.start_trip_at(edit self, id: Int, minute: Int) {
  if edit @find_trip(id) is some(trip) { trip.starts = clock.nearest(minute) }
}

pub fn Drill.remove_trip(edit self, id: Int) { @trips.retain(trip => trip.id != id) }
