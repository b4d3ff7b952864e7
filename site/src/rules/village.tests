pub const shore = 1
pub const mill = 2
pub const school = 3
pub const islet = 4
pub const chapel = 5

fn family(id: Int, name: Name, size: FamilySize) -> Family { Family { id, name, size } }

fn route(id: Int, kind: RouteKind, from: Int, to: Int, minutes: TravelTime) -> Route {
  Route { id, kind, from, to, limit: kind.usual_limit, minutes }
}

// A village that's small enough to work out by hand. The numbers are minutes.
//
//     Chapel ──40── Mill ──10── Shore
//                    │20 (bridge)
//                  School ~~30~~ Islet
pub fn small_village() -> Village {
  shore_families = [family(21, "Abad", 6), family(22, "Bato", 5), family(23, "Cruz", 3)]
  islet_families = [family(24, "Diaz", 4), family(25, "Enad", 7)]
  Village {
    places: [
      Place {
        id: shore,
        name: "Shore",
        spot: Spot { x: 600, y: 200 },
        role: :neighborhood(shore_families),
      },
      Place { id: mill, name: "Mill", spot: Spot { x: 400, y: 200 }, role: :junction },
      Place { id: school, name: "School", spot: Spot { x: 400, y: 400 }, role: :shelter(20) },
      Place {
        id: islet,
        name: "Islet",
        spot: Spot { x: 700, y: 400 },
        role: :neighborhood(islet_families),
      },
      Place { id: chapel, name: "Chapel", spot: Spot { x: 100, y: 200 }, role: :shelter(10) },
    ],
    routes: [
      route(11, :road, shore, mill, 10),
      route(12, :bridge, mill, school, 20),
      route(13, :road, mill, chapel, 40),
      route(14, :crossing, islet, school, 30),
    ],
    fleet: [
      Setup { seats: 10, base: school },
      Setup { seats: 8, base: school },
      Setup { seats: 5, base: islet },
    ],
  }
}

// The same with a second way to the school, and a bridge that the easterly storm closes at minute
// 319.
//
//     Chapel ──40── Mill ──10── Shore
//        │           │20 (bridge)
//        └────25── School ~~30~~ Islet
pub fn ring_village() -> Village {
  var village = small_village()
  village.routes.push(route(15, :road, chapel, school, 25))
  village.route(12).limit = 10
  village
}

// The small village with the school only for waiting, so the islet's people have to change there.
pub fn landing_village() -> Village {
  var village = small_village()
  village.place(school).role = :waiting_shelter(20)
  village
}

pub fn names(families: [Family]) -> List<Text> { families.map(family => Text(family.name)) }

// Starts some families in a shelter. `who` has their names, or those of whole neighborhoods.
pub fn start_in(edit village: Village, shelter: Int, who: [Str]) {
  for edit place in village.places {
    if edit place.role is :neighborhood(families) {
      for edit it in families {
        if who.has(it.name) or who.has(place.name) { it.starts_in = shelter }
      }
    }
  }
}

test "a village counts its people" {
  village = small_village()
  expect village.neighborhoods().map(place => place.population()) == [14, 11]
  expect village.population() == 25
}

test "a route's time comes from its length unless one is given" {
  village = small_village()
  expect village.routes.map(it => village.minutes_of(it)) == [10, 20, 40, 30]

  // Those are 5 km and 7.5 km at 20 km/h, and 7.5 km at 15 km/h.
  expect village.routes.map(it => village.minutes_by_length(it)) == [15, 15, 23, 30]
}

test "part of a minute's travel counts as a whole one" {
  var village = small_village()
  village.place(shore).spot = Spot { x: 601, y: 200 }
  expect village.minutes_by_length(village.route(11)) == 16
}

test "a boat can be kept only where there's a crossing" {
  expect small_village().stops_for(:first_boat).map(place => place.id) == [school, islet]
}
