// With so few places, generated links often join up.
pub type Stop = Int where 0 <= it <= 3
pub type Short = Int where 1 <= it <= 40
pub type Soon = Int where 0 <= it <= 120
pub type Sketch = List<(Stop, Stop, Short, Soon)> where it.size <= 10

pub fn link(from: Int, to: Int, minutes: TravelTime, closes: Minute) -> Link {
  Link { route: from * 10 + to, from, to, minutes, closes }
}

pub fn links_of(sketch: Sketch) -> List<Link> {
  sketch.map(((from, to, minutes, closes)) => link(from, to, minutes, closes))
}

// Every way between two places that doesn't come back on itself.
pub fn every_way(links: [Link], from: Int, to: Int) -> List<List<Link>> {
  if from == to { return [[]] }
  remaining = links.filter(it => it.to != from and it.from != from)
  links.filter(it => it.from == from and it.to != from).flat_map(first => {
    every_way(remaining, first.to, to).map(rest => [first] + rest)
  })
}

test "a vehicle may leave a stretch just as it closes, and no later" {
  way = [link(0, 1, 10, 480), link(1, 2, 20, 130)]
  expect drive(way, 100) is Drive { ends: 130, halt: none, .. }
  expect drive(way, 101).halt == Halt { link: way[1], minute: 130, is_partway: true }
}

test "a vehicle doesn't enter a stretch that has closed" {
  way = [link(0, 1, 10, 480), link(1, 2, 20, 130)]
  stopped = drive(way, 120)
  expect stopped.stretches == [Stretch { link: way[0], enters: 120, until: 130 }]
  expect stopped.halt == Halt { link: way[1], minute: 130, is_partway: false }
}

test "a driver goes the long way round once the short way won't last" {
  (short, out, back) = (link(0, 2, 10, 50), link(0, 1, 20, 200), link(1, 2, 20, 200))
  links = [back, out, short]
  expect open_way(links, 0, 2, 40) == [short]
  expect open_way(links, 0, 2, 41) == [out, back]
  expect open_way(links, 0, 2, 161) is none
  expect usual_way(links, 0, 2) == [short]
}

test "of two ways that are equally quick on a calm day, either may be the one that closes" {
  (direct, out, back) = (link(0, 2, 30, 480), link(0, 1, 10, 50), link(1, 2, 20, 480))
  for links in [[direct, out, back], [back, out, direct]] {
    expect not usual_way_may_close(links, 0, 2, 40) and usual_way_may_close(links, 0, 2, 41)
  }

  expect not usual_way_may_close([link(0, 2, 29, 480), out, back], 0, 2, 41)
}

test "no way that stays open is quicker than the one that's found" (
  sketch: Sketch,
  from: Stop,
  to: Stop,
  leaves: Soon,
) {
  links = links_of(sketch)
  drives = every_way(links, from, to).map(way => drive(way, leaves))
  soonest = drives.filter(it => it.halt is none).map(it => it.ends).min()
  expect open_way(links, from, to, leaves).map(way => drive(way, leaves).ends) == soonest
}
