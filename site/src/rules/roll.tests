import ./village {
  chapel, islet, landing_village, mill, names, school, shore, small_village, start_in,
}

test "a family that doesn't fit waits, and a smaller one behind it boards" {
  var roll = Roll(small_village())
  expect names(roll.board(:truck, shore, school)) == ["Abad", "Cruz"]
  expect roll.people_aboard(:truck) == 9 and roll.people_at_home(shore) == 5

  roll.arrive(:truck, 70)
  expect roll.people_aboard(:truck) == 0 and roll.people_inside(school) == 9
  expect names(roll.board(:truck, shore, school)) == ["Bato"]
  expect roll.people_sheltered() == 9 and roll.people_unsheltered() == 16
}

test "two vehicles can't be promised the same places in a shelter" {
  var roll = Roll(small_village())
  expect names(roll.board(:truck, shore, chapel)) == ["Abad", "Cruz"]
  expect roll.board(:first_boat, islet, chapel).is_empty()
}

test "people who are stuck stay aboard, and give up their places" {
  var roll = Roll(small_village())
  _ = roll.board(:truck, shore, chapel)
  roll.strand(:truck)
  roll.arrive(:truck, 70)
  expect roll.people_aboard(:truck) == 9 and roll.people_inside(chapel) == 0
  expect names(roll.board(:first_boat, islet, chapel)) == ["Diaz"]
}

test "nobody boards for a place that isn't a shelter" {
  var roll = Roll(small_village())
  expect roll.board(:truck, shore, mill).is_empty()
}

test "people in a waiting shelter aren't safe, and hold their places there" {
  var village = landing_village()
  village.place(school).set_capacity(13)
  var roll = Roll(village)
  expect names(roll.board(:truck, shore, school)) == ["Abad", "Cruz"]
  roll.arrive(:truck, 70)
  expect roll.people_waiting_at(school) == 9 and roll.people_inside(school) == 0
  expect roll.people_sheltered() == 0 and roll.people_unsheltered() == 25
  expect names(roll.board(:first_boat, islet, school)) == ["Diaz"]
  expect roll.board(:truck, shore, school).is_empty()
}

test "a family that starts in a shelter is passed over, and takes up its places there" {
  var village = small_village()
  start_in(edit village, chapel, ["Abad"])
  var roll = Roll(village)
  expect roll.people_inside(chapel) == 6 and roll.people_at_home(shore) == 8

  // Four places are left, which is too few for the Batos.
  expect names(roll.board(:truck, shore, chapel)) == ["Cruz"]
  roll.strand(:truck)
  expect names(roll.board(:first_boat, shore, school)) == ["Bato"]
  expect roll.people_inside(chapel) == 6 and roll.people_unsheltered() == 19
}
