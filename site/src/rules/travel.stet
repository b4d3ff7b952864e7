// Travel over routes that close. A vehicle gets through only if each stretch stays open for the
// whole time that it's on it.
import ./clock { Minute }
import ./village { TravelTime }

// A route in one direction. `closes` is the drill's end if the storm never closes it.
pub data Link { route: Int, from: Int, to: Int, minutes: TravelTime, closes: Minute }

// A vehicle's time on one link, which never outlasts the link.
pub data Stretch { link: Link, enters: Int, until: Int } where enters < until <= link.closes

// Where a drive was cut short. The vehicle is partway along `link` if that closed under it, and
// otherwise at its start.
pub data Halt { link: Link, minute: Int, is_partway: Bool }

pub data Drive { stretches: List<Stretch>, ends: Int, halt: Halt? }

spec fn is_open(link: Link, minute: Int) -> Bool { minute < link.closes }

pub spec fn time_taken(way: [Link]) -> Int { way.sum(link => Int(link.minutes)) }

// The brief's rule, for a vehicle that follows `way` without stopping.
pub spec fn stays_open(way: [Link], leaves: Int) -> Bool {
  first = way.first() else return true
  arrives = leaves + first.minutes
  (every minute in leaves..arrives { is_open(first, minute) }) and stays_open(way[1..], arrives)
}

// Follows a way for as long as it's open.
pub fn drive(way: [Link], leaves: Int) -> Drive {
  claim (result.halt is none) == stays_open(way, leaves)
  claim if result.halt is none { result.ends == leaves + time_taken(way) }

  var stretches = List<Stretch>(), now = leaves
  for i, link in way {
    invariant stays_open(way, leaves) == stays_open(way[i..], now)

    if now + link.minutes > link.closes {
      is_partway = now < link.closes
      if is_partway {
        stretches.push(Stretch { link, enters: now, until: link.closes })
      }

      minute = max(now, link.closes)
      return Drive { stretches, ends: minute, halt: Halt { link, minute, is_partway } }
    }

    stretches.push(Stretch { link, enters: now, until: now + link.minutes })
    now += link.minutes
  }

  Drive { stretches, ends: now, halt: none }
}

data Reached { minute: Int, way: List<Link> }

// The quickest way that will stay open, if there is one.
pub fn open_way(links: [Link], from: Int, to: Int, leaves: Int) -> List<Link>? {
  quickest(links, from, to, leaves, (link, arrives) => arrives <= link.closes)
}

// The way that a driver would take on a calm day.
pub fn usual_way(links: [Link], from: Int, to: Int) -> List<Link>? {
  quickest(links, from, to, 0, (_, _) => true)
}

// Routes never reopen, so it's always best to reach a place as early as possible.
fn quickest(
  links: [Link],
  from: Int,
  to: Int,
  leaves: Int,
  can_finish: fn(Link, Int) -> Bool,
) -> List<Link>? {
  var best = Map<Int, Reached>(), has_improved = true
  best[from] = Reached { minute: leaves, way: [] }
  while has_improved {
    has_improved = false
    for link in links {
      start = best.get(link.from) else continue
      minute = start.minute + link.minutes
      if not can_finish(link, minute) { continue }
      if best.get(link.to) is some(known) and known.minute <= minute { continue }
      best[link.to] = Reached { minute, way: start.way + [link] }
      has_improved = true
    }
  }

  best.get(to)?.way
}
