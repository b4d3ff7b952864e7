import ./drill { small_drill }
import ./example
import ./journey { trip }
import ./samples { sample_count, sample_drill }
import ./village { chapel, islet, school, shore }

test "the suggestion for the example shelters everyone in all four storms" {
  drill = example.san_isidro()
  trips = better_plan(drill) else panic("there's a better plan")
  expect stranded_by(drill, trips) == [0, 0, 0, 0]

  improved = Drill { ..drill, trips }
  expect improved.is_sound() and better_plan(improved) is none
}

test "the islet's places in the school are kept for it" {
  drill = small_drill()
  trips = better_plan(drill) else panic("there's a better plan")
  expect stranded_by(drill, trips)[0] == 0
  expect trips.any(it => it.shelter == chapel)
}

test "a suggestion can be saved, and never strands more people in the storm as it's drawn" {
  set_time_limit(120s)
  for seed in 0..sample_count {
    drill = sample_drill(seed)
    trips = better_plan(drill) else continue
    expect Drill { ..drill, trips }.is_sound()
    expect stranded_by(drill, trips)[0] <= stranded_by(drill, drill.trips)[0]
  }
}

test "a suggestion can be saved even if the drill has used the largest id" {
  drill = small_drill([Trip { ..trip(:truck, 0, shore, school), id: 999_999_999 }])
  trips = better_plan(drill) else panic("there's a better plan")
  expect Drill { ..drill, trips }.is_sound()
}

test "the storm as it's drawn counts for more than all of the worse ones" {
  expect score([0, 9, 9, 9]) < score([1, 1, 1, 1]) and score([1, 1, 1, 1]) < score([1, 1, 1, 2])
}

test "an empty map needs no plan" { expect better_plan(drill.blank()) is none }

test "a new trip goes where the vehicle can, and avoids a shelter that's full" {
  drill = small_drill([
    trip(:truck, 0, shore, school),
    trip(:second_boat, 0, islet, school),
    trip(:first_boat, 0, islet, school),
  ])
  under = outlook.outlooks(drill)[0]
  expect likely_trip(drill.village, under, :truck, 90).map(it => (it.home, it.shelter))
    == (shore, chapel)
  expect likely_trip(drill.village, under, :first_boat, 90)?.home == islet
}
