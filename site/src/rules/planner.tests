import ./drill { small_drill }
import ./example
import ./example_drills { islanders_only, landing_example, site }
import ./journey { trip }
import ./outlook { without_the_sheltered }
import ./samples { sample_count, sample_drill }
import ./village { chapel, school, shore }

test "the suggestion for the example shelters everyone in all four storms" {
  drill = example.san_isidro()
  trips = better_plan(drill) else panic("there's a better plan")
  expect stranded_by(drill, trips) == [0, 0, 0, 0]

  improved = Drill { ..drill, trips }
  expect improved.is_sound() and better_plan(improved) is none
}

test "the islet's places in the school are kept for it" {
  drill = small_drill()
  trips = better_plan(drill) else panic("there's a better plan")
  expect stranded_by(drill, trips)[0] == 0
  expect trips.any(it => it.shelter == chapel)
}

test "a suggestion can be saved, and never strands more people in the storm as it's drawn" {
  set_time_limit(120s)
  for seed in 0..sample_count {
    drill = sample_drill(seed)
    trips = better_plan(drill) else continue
    expect Drill { ..drill, trips }.is_sound()
    expect stranded_by(drill, trips)[0] <= stranded_by(drill, drill.trips)[0]
  }
}

fn stranded_as_drawn(drill: Drill) -> Int { stranded_by(drill, better_plan(drill) else [])[0] }

test "boats and the truck bring all of the islanders in, even through a small waiting shelter" {
  var drill = islanders_only()
  expect stranded_as_drawn(drill) == 0
  drill.village.place(site("Chapel")).set_capacity(12)
  expect stranded_as_drawn(drill) == 0
}

test "a truck that has time for only one trip waits for all of the boats" {
  var drill = islanders_only()
  drill.village.setup(:truck).seats = 45
  for edit route in drill.village.routes {
    if route.touches(site("Market")) and route.touches(site("Hill School")) {
      (route.minutes, route.limit) = (200, 300)
    }
  }

  drill.village.routes.retain(route => not route.touches(site("Riverside")))
  trips = better_plan(drill) else panic("there's a better plan")
  expect stranded_by(drill, trips)[0] == 0 and trips.count(it => it.vehicle == :truck) == 1
}

test "a family that the truck couldn't take on is left at home" {
  var drill = islanders_only()
  drill.village.setup(:truck).seats = 6
  trips = better_plan(drill) else panic("there's a better plan")
  stranded = outlook.outlooks(Drill { ..drill, trips })[0].rehearsal.stranded()
  expect stranded.any(it => it.family.name == "Alon")
    and stranded.all(it => it.plight == :no_room or it.plight == :no_trip)
}

test "a waiting shelter that doesn't help isn't used" {
  var drill = landing_example()
  for home in ["Isla Puti", "Isla Gamay"] {
    drill.change_families(site(home), families => families.clear())
  }

  drill.village.setup(:truck).seats = 30
  trips = better_plan(drill) else panic("there's a better plan")
  expect trips.all(it => it.shelter == site("Hill School"))
}

test "a suggestion takes on everyone whom it brings to a waiting shelter, and only gains by one" {
  set_time_limit(120s)
  var helped = 0
  for seed in samples.first_with_waiting..sample_count {
    drill = Drill { ..sample_drill(seed), trips: [] }
    trips = better_plan(drill) else []
    rehearsal = outlook.outlooks(Drill { ..drill, trips })[0].rehearsal
    for made in rehearsal.journeys.filter(it => drill.village.is_for_waiting(it.trip.shelter)) {
      for family in rehearsal.passengers_of(made.trip.id) {
        expect rehearsal.stranded().all(it => it.family != family)
      }
    }

    direct = stranded_by(drill, plan_for(drill, outlook.outlooks(drill)[0], [], []))[0]
    expect rehearsal.at_end.people_unsheltered() <= direct
    if rehearsal.at_end.people_unsheltered() < direct { helped += 1 }
  }

  expect helped > 100
}

test "a suggestion can be saved even if the drill has used the largest id" {
  drill = small_drill([Trip { ..trip(:truck, 0, shore, school), id: 999_999_999 }])
  trips = better_plan(drill) else panic("there's a better plan")
  expect Drill { ..drill, trips }.is_sound()
}

test "the storm as it's drawn counts for more than all of the worse ones" {
  expect score([0, 9, 9, 9]) < score([1, 1, 1, 1]) and score([1, 1, 1, 1]) < score([1, 1, 1, 2])
}

test "an empty map needs no plan" { expect better_plan(drill.blank()) is none }

test "a suggestion is the one that the other families would get, with the places that are left" {
  set_time_limit(120s)
  for seed in samples.first_with_starts..sample_count {
    drill = sample_drill(seed)
    plans = [drill, without_the_sheltered(drill)].map(
      it => better_plan(it).map(trips => trips.map(made => Trip { ..made, id: 0 }))
    )
    expect plans[0] == plans[1]
  }
}
