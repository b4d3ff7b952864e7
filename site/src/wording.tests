import ./rules/outlook
import ./rules/samples { sample_count, sample_drill }
import ./rules/travel { link }
import ./rules/village { chapel, mill, ring_village, school, shore }

test "where there's no departure, the words rule out only families that no trip shelters" {
  set_time_limit(120s)
  var partly_saved = 0
  for seed in 0..sample_count {
    drill = sample_drill(seed)
    under = outlook.outlooks(drill)[0]
    for home in drill.village.neighborhoods() {
      last = under.departure_of(home.id)
      if last is :by(_) { continue }
      saved =
        under.rehearsal.at_end.households.filter(it => it.home == home.id and it.is_sheltered())
      largest_saved = saved.map(it => Int(it.family.size)).max() else continue
      partly_saved += 1

      words = deadline_detail(drill.village, home, last)
      expect words.ends_with("Smaller families may still get out.")
      expect home.families().any(family => {
        family.size > largest_saved and words.contains("a family of {family.size}")
      })
    }
  }

  expect partly_saved > 0
}

test "a shelter is named with each place on the way to it" {
  village = ring_village()
  way = [link(shore, mill, 1, 9), link(mill, chapel, 1, 9), link(chapel, school, 1, 9)]
  expect destination(village, school, way) == "School via Mill and Chapel"
  expect destination(village, school, way[1..]) == "School via Chapel"
  expect destination(village, school, way[2..]) == "School"
}
