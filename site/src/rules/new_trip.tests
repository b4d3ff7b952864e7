import ./drill { Drill, small_drill }
import ./example
import ./example_drills { landing_example, site, truck_from_the_chapel, two_boats }
import ./journey { trip }
import ./samples { sample_count, sample_drill }
import ./village { chapel, islet, school, shore, start_in }

test "a new trip goes where the vehicle can, and avoids a shelter that's full" {
  drill = small_drill([
    trip(:truck, 0, shore, school),
    trip(:second_boat, 0, islet, school),
    trip(:first_boat, 0, islet, school),
  ])
  under = outlook.outlooks(drill)[0]
  expect likely_trip(drill.village, under, :truck, 90).map(it => (it.home, it.shelter))
    == (shore, chapel)
  expect likely_trip(drill.village, under, :first_boat, 90)?.home == islet
}

fn guess(drill: Drill, vehicle: Vehicle) -> Text? {
  made = try likely_trip(drill.village, outlook.outlooks(drill)[0], vehicle, 0)
  "{drill.village.place(made.home).name} to {drill.village.place(made.shelter).name}"
}

test "a new trip picks up at a waiting shelter just when people are left there whom it can take on" {
  expect guess(landing_example(), :truck) == "Baybay to Hill School"
  expect guess(landing_example(two_boats()), :truck) == "Chapel to Hill School"
  expect guess(landing_example(two_boats()), :first_boat) == "Isla Puti to Chapel"

  first = [truck_from_the_chapel("11:14")]
  expect guess(landing_example(two_boats() + first), :truck) == "Chapel to Hill School"
  both = first[..] + [truck_from_the_chapel("12:00")]
  expect guess(landing_example(two_boats() + both), :truck) == "Baybay to Hill School"
}

test "a new trip passes over a neighborhood whose families all start in shelters" {
  var drill = example.san_isidro()
  drill.village.place(site("Hill School")).set_capacity(100)
  expect guess(drill, :truck) == "Baybay to Hill School"

  // The plan fills the Chapel and leaves nobody at home, so it's the most urgent of the others.
  start_in(edit drill.village, site("Hill School"), ["Baybay"])
  expect guess(drill, :truck) == "Riverside to Hill School"
  expect guess(Drill { ..drill, trips: [] }, :truck) == "Riverside to Chapel"

  // With no other in reach, there's still a trip to edit.
  start_in(edit drill.village, site("Hill School"), ["Riverside", "Bukid"])
  expect guess(drill, :truck) is not none
}

test "whatever trip is guessed can be added" {
  set_time_limit(120s)
  for seed in samples.first_with_waiting..sample_count {
    var drill = sample_drill(seed)
    under = outlook.outlooks(drill)[0]
    for vehicle in Vehicle.all {
      guessed = likely_trip(drill.village, under, vehicle, 0) else continue
      expect drill.add_trip(guessed) is not none
    }
  }
}
