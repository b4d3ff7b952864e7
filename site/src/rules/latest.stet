// The last minute at which a vehicle can leave a place and still get through to a goal.
import ./clock { Minute }
import ./travel { Link, stays_open, time_taken }

pub data LastChance { leaves: Int, way: List<Link> }

// Whether a way is made of these links, end to end, and goes from `from` to one of the goals.
spec fn leads(links: [Link], way: [Link], from: Int, goals: [Int]) -> Bool {
  first = way.first() else return goals.has(from)
  links.has(first) and first.from == from and leads(links, way[1..], first.to, goals)
}

spec fn works(links: [Link], way: [Link], from: Int, goals: [Int], leaves: Int, due: Int) -> Bool {
  0 <= leaves <= due
    and leaves + time_taken(way) <= due
    and leads(links, way, from, goals)
    and stays_open(way, leaves)
}

spec fn is_real(links: [Link], chance: LastChance, from: Int, goals: [Int], due: Int) -> Bool {
  0 <= chance.leaves <= due
    and every leaves in 0..chance.leaves + 1 { works(links, chance.way, from, goals, leaves, due) }
}

// The vehicle has to arrive by the minute `due`. It's none if even one that left as the drill began
// wouldn't.
pub fn last_chance(
  links: [Link],
  from: Int,
  goals: [Int],
  due: Minute = clock.length,
) -> LastChance? {
  // The way that's given works at the minute that's given, and at any before it.
  claim if result is some(chance) { is_real(links, chance, from, goals, due) }

  // No way at all works any later.
  claim every way: List<Link> {
    every leaves: Int {
      if works(links, way, from, goals, leaves, due) {
        result is some(last) and leaves <= last.leaves
      }
    }
  }

  var best = Map<Int, LastChance>()
  for i, goal in goals {
    invariant all_real(links, best, goals, due) and has_goals(best, goals[..i], due)

    best[goal] = LastChance { leaves: due, way: [] }
  }

  // Every entry is a way that really works, and the passes stop when no link can better one.
  while improve(edit best, links, goals, due) {}

  prove every way: List<Link> {
    every leaves: Int {
      if works(links, way, from, goals, leaves, due) { allows(best, from, leaves) }
    }
  } by {
    none_is_later(links, best, way, from, goals, leaves, due)
  }

  best.get(from)
}

// Works backward along each link, and returns whether that let any place leave later.
fn improve(edit best: Map<Int, LastChance>, links: [Link], goals: [Int], due: Minute) -> Bool {
  proved require all_real(links, best, goals, due) and has_goals(best, goals, due)
  claim all_real(links, best, goals, due) and has_goals(best, goals, due)
  claim result or every link in links { is_settled(best, link) }

  var has_improved = false
  for link in links {
    onward = best.get(link.to) else continue
    leaves = min(onward.leaves, link.closes) - link.minutes
    if leaves < 0 or (best.get(link.from) is some(known) and known.leaves >= leaves) { continue }
    best[link.from] = LastChance { leaves, way: [link] + onward.way }
    has_improved = true
  }

  has_improved
}

// The rest of this file is the proof.
spec fn all_real(links: [Link], best: Map<Int, LastChance>, goals: [Int], due: Int) -> Bool {
  every place, chance in best { is_real(links, chance, place, goals, due) }
}

spec fn allows(best: Map<Int, LastChance>, place: Int, leaves: Int) -> Bool {
  best.get(place) is some(chance) and leaves <= chance.leaves
}

spec fn has_goals(best: Map<Int, LastChance>, goals: [Int], due: Int) -> Bool {
  every goal in goals { allows(best, goal, due) }
}

// This link offers nothing better than what's known.
spec fn is_settled(best: Map<Int, LastChance>, link: Link) -> Bool {
  onward = best.get(link.to) else return true
  leaves = min(onward.leaves, link.closes) - link.minutes
  leaves < 0 or allows(best, link.from, leaves)
}

// Once no single link offers anything better, no longer way does either.
proof fn none_is_later(
  links: [Link],
  best: Map<Int, LastChance>,
  way: [Link],
  from: Int,
  goals: [Int],
  leaves: Int,
  due: Int,
) {
  require has_goals(best, goals, due) and every link in links { is_settled(best, link) }
  claim if works(links, way, from, goals, leaves, due) { allows(best, from, leaves) }

  if way.first() is some(first) {
    none_is_later(links, best, way[1..], first.to, goals, leaves + first.minutes, due)
  }
}
