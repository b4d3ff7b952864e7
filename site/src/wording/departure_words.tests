import ../rules/departure { homes_of }
import ../rules/outlook
import ../rules/samples { sample_count, sample_drill }

test "where there's no departure, the words rule out only families that no trip shelters" {
  set_time_limit(120s)
  var partly_saved = 0
  for seed in 0..sample_count {
    drill = sample_drill(seed)
    under = outlook.outlooks(drill)[0]
    for home in homes_of(drill.village, under.rehearsal) {
      last = outlook.listed(under, home.id)
      if last.timing is :by(_) or drill.village.is_for_waiting(home.id) { continue }
      saved = under.rehearsal.at_end.households.filter(
        it => home.families().has(it.family) and it.is_sheltered()
      )
      largest_saved = saved.map(it => Int(it.family.size)).max() else continue
      partly_saved += 1

      words = detail(drill.village, last)
      expect words.ends_with("Smaller families may still get out.")
      expect home.families().any(family => {
        family.size > largest_saved and words.contains("a family of {family.size}")
      })
    }
  }

  expect partly_saved > 0
}

test "a departure's vehicle and shelter can take everyone, or else its words say what they can't" {
  set_time_limit(120s)
  var kinds = Set<(Bool, Bool)>()
  for seed in 0..sample_count {
    drill = sample_drill(seed)
    outlooks = outlook.outlooks(drill)
    for home in homes_of(drill.village, outlooks[0].rehearsal) {
      last = outlook.listed(outlooks[seed % outlooks.size], home.id)
      :by(found) = last.timing else continue
      words = detail(drill.village, last)

      last_leg = found.onward else found.leg
      var room: Int = drill.village.place(last_leg.shelter).capacity(), wanted = 0
      for other in outlooks[0].rehearsal.at_end.households {
        if not home.families().has(other.family)
            and other.whereabouts == :sheltered(last_leg.shelter) {
          room -= other.family.size
        }
      }

      for family in home.families() {
        fits = [found.leg, last_leg].all(it => family.size <= drill.village.setup(it.vehicle).seats)
        expect words.contains("{family.name} ({family.size})") == not fits
        if fits { wanted += family.size }
      }

      shelter = drill.village.place(last_leg.shelter).name
      expect words.contains("{shelter} has room for only {people(room)}") == (room < wanted)
      kinds.add((room < wanted, wanted < home.population()))
    }
  }

  expect kinds.size == 4
}
