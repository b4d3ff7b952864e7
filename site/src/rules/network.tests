import ./model
import ./samples { sample_count, sample_drill }
import ./storm { Storm, keyframe, storm_of }
import ./village { islet, school, shore, small_village }
import ./weather { Variation }

// A storm that comes along the line of the small village's crossing, from the east. It closes the
// crossing at minute 99 and the bridge at 439, and never quite closes either road.
pub fn easterly() -> Storm { storm_of([keyframe(0, 900, 400), keyframe(440, 460, 400)]) }

pub fn small_network(storm: Storm) -> Network {
  Network(small_village(), Weather(storm, Variation {}))
}

test "each route closes at its own limit" {
  network = small_network(easterly())
  expect [11, 12, 13, 14].map(id => network.closing_of(id)) == [none, 439, none, 99]
  expect not network.is_closed(14, 98) and network.is_closed(14, 99)
  expect not network.is_closed(11, 480)
}

test "the truck keeps to the land, and the boats to the water" {
  network = small_network(easterly())
  expect network.usual_minutes(:truck, school, shore) == 30
  expect network.usual_minutes(:truck, school, islet) is none
  expect network.usual_minutes(:second_boat, school, islet) == 30
  expect network.usual_minutes(:second_boat, school, shore) is none
}

test "a route is shown as closed from the minute in which it would stop a vehicle" {
  for seed in 0..sample_count {
    drill = sample_drill(seed)
    weather = Weather(drill.storm, drill.worse)
    network = Network(drill.village, weather)
    for hop in Vehicle.all.flat_map(vehicle => model.hops_for(drill.village, weather, vehicle)) {
      expect not network.is_closed(hop.route, hop.closes - 1)
      expect network.is_closed(hop.route, hop.closes) == (hop.closes < model.day)
    }
  }
}
