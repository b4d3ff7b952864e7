import ./drill { small_drill }
import ./journey { trip }
import ./rehearsal { Plan, trips_of }
import ./samples { first_with_starts, first_with_waiting, sample_count, sample_drill }
import ./storm { Keyframe, storm_of }
import ./village { islet, school, shore }

// The last departure of a place that has to have one.
pub fn listed(under: Outlook, place: Int) -> read LastDeparture {
  under.departure_of(place) else panic("it has no last departure")
}

test "a plan that just works as drawn fails in a worse storm" {
  trips = [trip(:second_boat, 0, islet, school), trip(:first_boat, 20, islet, school)]
  all = outlooks(Drill { ..small_drill(trips), worse: Variation { earlier: 15, wider: 5 } })

  // The crossing closes at 99 as drawn. A storm that's 5% wider gets there 5 minutes sooner.
  expect all.map(it => it.last_minute_of(islet)) == [69, 54, 64, 49]

  // Nobody comes for the shore's 14, and the Enads' boat would land at minute 90.
  expect all.map(it => it.people_stranded()) == [14, 21, 14, 21]
}

test "a worse storm never gives a neighborhood more time" (
  plan: Plan,
  first: Keyframe,
  last: Keyframe,
  worse: Variation,
) {
  all = outlooks(Drill { ..small_drill(trips_of(plan)), storm: storm_of([first, last]), worse })
  for home in [shore, islet] {
    [as_drawn, earlier, wider, both] =
      all.map(it => it.last_minute_of(home) else -1) else panic("four trials")
    expect both <= earlier <= as_drawn and both <= wider <= as_drawn
  }
}

test "nor does it where families change vehicles, for a neighborhood or a waiting shelter" {
  set_time_limit(120s)
  for seed in first_with_waiting..sample_count {
    drill = sample_drill(seed)
    all = outlooks(drill)
    for place in drill.village.places {
      [as_drawn, earlier, wider, both] =
        all.map(it => it.last_minute_of(place.id) else -1) else panic("four trials")
      expect both <= earlier <= as_drawn and both <= wider <= as_drawn
    }
  }
}

// The same drill without the families that start in shelters, or the places that they take up.
pub fn without_the_sheltered(drill: Drill) -> Drill {
  var rest = copy drill
  for home in drill.village.neighborhoods() {
    rest.change_families(home.id, families => families.retain(it => it.starts_in is none))
    for family in home.families() {
      edit shelter = rest.village.place(family.starts_in else continue)
      shelter.set_capacity(shelter.capacity() - family.size)
    }
  }

  rest
}

fn gist(under: Outlook, place: Int) -> Text? {
  timing = try under.departure_of(place)?.timing
  :by(found) = timing else return "{timing}"
  "{found.legs()} {found.room}"
}

test "a family that starts in a shelter stays there, and only takes places there from the others" {
  set_time_limit(120s)
  var count = 0
  for seed in first_with_starts..sample_count {
    drill = sample_drill(seed)
    others = outlooks(without_the_sheltered(drill))
    for i, under in outlooks(drill) {
      expect under.rehearsal.stranded() == others[i].rehearsal.stranded()
      for made in drill.trips {
        expect under.rehearsal.passengers_of(made.id) == others[i].rehearsal.passengers_of(made.id)
      }

      for place in drill.village.places {
        expect gist(under, place.id) == gist(others[i], place.id)
      }

      for minute in 0..=clock.length {
        for household in under.rehearsal.roll_at(minute).households {
          expect household.whereabouts == :sheltered(household.family.starts_in else continue)
        }
      }
    }

    count += drill.village.already_sheltered().size
  }

  expect count > 500
}
