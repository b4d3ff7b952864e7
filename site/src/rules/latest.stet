// The last minute at which a vehicle can leave a place and still get through to a goal.
import ./clock { Minute }
import ./travel { Link, gets_through, time_taken }

pub data LastChance { leaves: Int, goal: Int, way: List<Link> }

pub spec fn works(links: [Link], way: [Link], from: Int, goal: Int, leaves: Int, due: Int) -> Bool {
  0 <= leaves <= due
    and leaves + time_taken(way) <= due
    and gets_through(links, way, from, goal, leaves)
}

spec fn is_real(links: [Link], chance: LastChance, from: Int, goals: [Int], due: Int) -> Bool {
  0 <= chance.leaves <= due and goals.has(chance.goal) and every leaves in 0..chance.leaves + 1 {
    works(links, chance.way, from, chance.goal, leaves, due)
  }
}

// The vehicle has to arrive by the minute `due`. It's none if even one that left as the drill began
// wouldn't.
pub fn last_chance(
  links: [Link],
  from: Int,
  goals: [Int],
  due: Minute = clock.length,
) -> LastChance? {
  // The way that's given works at the minute that's given, and at any before it.
  claim if result is some(chance) { is_real(links, chance, from, goals, due) }

  // No way at all works any later.
  claim every goal in goals {
    every way: List<Link> {
      every leaves: Int {
        if works(links, way, from, goal, leaves, due) {
          result is some(last) and leaves <= last.leaves
        }
      }
    }
  }

  var best = Map<Int, LastChance>()
  for i, goal in goals {
    invariant all_real(links, best, goals, due) and has_goals(best, goals[..i], due)

    best[goal] = LastChance { leaves: due, goal, way: [] }
  }

  // Every entry is a way that really works, and the passes stop when no link can better one.
  while improve(edit best, links, goals, due) {}

  prove every goal in goals {
    every way: List<Link> {
      every leaves: Int {
        if works(links, way, from, goal, leaves, due) { allows(best, from, leaves) }
      }
    }
  } by {
    none_is_later(links, best, way, from, goal, leaves, due)
  }

  best.get(from)
}

// Works backward along each link, and returns whether that let any place leave later.
fn improve(edit best: Map<Int, LastChance>, links: [Link], goals: [Int], due: Minute) -> Bool {
  proved require all_real(links, best, goals, due) and has_goals(best, goals, due)
  claim all_real(links, best, goals, due) and has_goals(best, goals, due)
  claim result or every link in links { is_settled(best, link) }

  var has_improved = false
  for link in links {
    onward = best.get(link.to) else continue
    leaves = min(onward.leaves, link.closes) - link.minutes
    if leaves < 0 or (best.get(link.from) is some(known) and known.leaves >= leaves) { continue }
    best[link.from] = LastChance { leaves, goal: onward.goal, way: [link] + onward.way }
    has_improved = true
  }

  has_improved
}

// The rest of this file is the proof.
spec fn all_real(links: [Link], best: Map<Int, LastChance>, goals: [Int], due: Int) -> Bool {
  every place, chance in best { is_real(links, chance, place, goals, due) }
}

spec fn allows(best: Map<Int, LastChance>, place: Int, leaves: Int) -> Bool {
  best.get(place) is some(chance) and leaves <= chance.leaves
}

spec fn has_goals(best: Map<Int, LastChance>, goals: [Int], due: Int) -> Bool {
  every goal in goals { allows(best, goal, due) }
}

// This link offers nothing better than what's known.
spec fn is_settled(best: Map<Int, LastChance>, link: Link) -> Bool {
  onward = best.get(link.to) else return true
  leaves = min(onward.leaves, link.closes) - link.minutes
  leaves < 0 or allows(best, link.from, leaves)
}

// Once no single link offers anything better, no longer way does either.
proof fn none_is_later(
  links: [Link],
  best: Map<Int, LastChance>,
  way: [Link],
  from: Int,
  goal: Int,
  leaves: Int,
  due: Int,
) {
  require allows(best, goal, due) and every link in links { is_settled(best, link) }
  claim if works(links, way, from, goal, leaves, due) { allows(best, from, leaves) }

  if way.first() is some(first) {
    none_is_later(links, best, way[1..], first.to, goal, leaves + first.minutes, due)
  }
}
