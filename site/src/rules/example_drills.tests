// Drills that are made from the example, and the trips that tests put in them.
import ./clock
import ./drill { Drill }
import ./example
import ./journey { Trip, trip }
import ./village { Capacity }

// The id of a place in the example.
pub fn site(name: Str) -> Int {
  (example.san_isidro().village.places.first_where(it => it.name == name)
    else panic("no {name}")).id
}

// The example with no trips, and a shelter that holds this many.
pub fn unplanned_example(shelter: Str, holds: Capacity) -> Drill {
  var made = Drill { ..example.san_isidro(), trips: [] }
  made.village.place(site(shelter)).role = :shelter(holds)
  made
}

// The example with the Chapel only for waiting, and these trips in place of its own.
pub fn landing_example(trips: List<Trip> = []) -> Drill {
  var made = Drill { ..example.san_isidro(), trips }
  made.set_waiting(site("Chapel"), true)
  made
}

// The same with no trips, and nobody on the mainland.
pub fn islanders_only() -> Drill {
  var made = landing_example()
  for home in ["Baybay", "Riverside", "Bukid"] {
    made.change_families(site(home), families => families.clear())
  }

  made
}

// A boat from each island to the Chapel, both starting at 10:00.
pub fn two_boats() -> List<Trip> {
  [
    trip(:first_boat, 0, site("Isla Puti"), site("Chapel")),
    trip(:second_boat, 0, site("Isla Gamay"), site("Chapel")),
  ]
}

pub fn truck_from_the_chapel(starts: Str) -> Trip {
  trip(:truck, clock.parse(starts) else panic("no such time"), site("Chapel"), site("Hill School"))
}
