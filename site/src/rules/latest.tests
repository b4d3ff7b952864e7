import ./travel { Sketch, Stop, every_way, link, links_of }

test "a stretch late in the way can be the one that sets the time" {
  way = [link(0, 1, 10, 300), link(1, 2, 20, 130)]
  expect last_chance(way, 0, [2]) == LastChance { leaves: 100, goal: 2, way }
}

test "a longer way or a farther goal is taken if it lasts longer" {
  (near, far) = (link(0, 1, 10, 50), link(0, 2, 60, 200))
  expect last_chance([near, far], 0, [1]) == LastChance { leaves: 40, goal: 1, way: [near] }
  expect last_chance([near, far], 0, [1, 2]) == LastChance { leaves: 140, goal: 2, way: [far] }
}

test "there's no chance if the way closes too soon, or there's no goal" {
  expect last_chance([link(0, 1, 10, 10)], 0, [1])?.leaves == 0
  expect last_chance([link(0, 1, 10, 9)], 0, [1]) is none
  expect last_chance([link(0, 1, 10, 480)], 0, []) is none
}

test "a vehicle that's due by some minute may have to take a way that closes sooner" {
  (quick, slow) = (link(0, 1, 10, 50), link(0, 1, 60, 200))
  expect [9, 30, 90, 101, 480].map(due => last_chance([quick, slow], 0, [1], due: due)?.leaves)
    == [none, 20, 40, 41, 140]
}

test "it's the last minute at which driving any of the ways gets through" (
  sketch: Sketch,
  from: Stop,
  to: Stop,
) {
  if from == to { return }
  links = links_of(sketch)
  ways = every_way(links, from, to)
  minutes = List.filled_by(121, minute => minute)
  last = minutes.last_where(minute => ways.any(way => travel.drive(way, minute).halt is none))
  expect last_chance(links, from, [to])?.leaves == last
}
