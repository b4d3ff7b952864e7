// Travel over routes that close. A vehicle gets through only if each stretch stays open for the
// whole time that it's on it.
import ./clock { Minute }
import ./village { TravelTime }

// A route in one direction. `closes` is the drill's end if the storm never closes it.
pub data Link { route: Int, from: Int, to: Int, minutes: TravelTime, closes: Minute }

// A vehicle's time on one link, which never outlasts the link.
pub data Stretch { link: Link, enters: Int, until: Int } where enters < until <= link.closes

// Where a drive was cut short. The vehicle is partway along `link` if that closed under it, and
// otherwise at its start.
pub data Halt { link: Link, minute: Int, is_partway: Bool }

pub data Drive { stretches: List<Stretch>, ends: Int, halt: Halt? }

spec fn is_open(link: Link, minute: Int) -> Bool { minute < link.closes }

pub spec fn time_taken(way: [Link]) -> Int { way.sum(link => Int(link.minutes)) }

// The brief's rule, for a vehicle that follows `way` without stopping.
pub spec fn stays_open(way: [Link], leaves: Int) -> Bool {
  first = way.first() else return true
  arrives = leaves + first.minutes
  (every minute in leaves..arrives { is_open(first, minute) }) and stays_open(way[1..], arrives)
}

// Whether a way is made of these links, end to end, and goes from one place to the other.
pub spec fn leads(links: [Link], way: [Link], from: Int, to: Int) -> Bool {
  claim if result {
    every link in way { links.has(link) }
  }

  first = way.first() else return from == to
  links.has(first) and first.from == from and leads(links, way[1..], first.to, to)
}

pub spec fn are_joined(links: [Link], from: Int, to: Int) -> Bool {
  any way: List<Link> { leads(links, way, from, to) }
}

pub spec fn gets_through(links: [Link], way: [Link], from: Int, to: Int, leaves: Int) -> Bool {
  leads(links, way, from, to) and stays_open(way, leaves)
}

// No way that stays open takes less time than this one.
pub spec fn is_quickest(links: [Link], way: [Link], from: Int, to: Int, leaves: Int) -> Bool {
  every other: List<Link> {
    if gets_through(links, other, from, to, leaves) { time_taken(way) <= time_taken(other) }
  }
}

pub spec fn way_of(stretches: [Stretch]) -> [Link] { stretches.map(stretch => stretch.link) }

// The vehicle goes from end to end of each stretch, with no gap before the next.
pub spec fn are_on_time(stretches: [Stretch], leaves: Int) -> Bool {
  every i, stretch in stretches {
    stretch.enters == (if i == 0 { leaves } else { stretches[i - 1].until })
      and stretch.until == stretch.enters + stretch.link.minutes
  }
}

// Follows a way for as long as it's open.
pub fn drive(way: [Link], leaves: Int) -> Drive {
  claim (result.halt is none) == stays_open(way, leaves)
  claim if result.halt is none { result.ends == leaves + time_taken(way) }
  claim if result.halt is none {
    way_of(result.stretches) == way and are_on_time(result.stretches, leaves)
  }

  claim if result.halt is some(halt) and not halt.is_partway {
    done = result.stretches.size
    done < way.size and halt.link == way[done] and way_of(result.stretches) == way[..done]
  }

  claim if not result.stretches.is_empty() { leaves < result.ends <= clock.length }
  claim result.ends >= leaves
  claim every stretch in result.stretches { way.has(stretch.link) and stretch.enters >= leaves }

  var stretches = List<Stretch>(), now = leaves
  for i, link in way {
    invariant stays_open(way, leaves) == stays_open(way[i..], now)
    invariant way_of(stretches) == way[..i] and are_on_time(stretches, leaves)
    invariant now == (stretches.last()?.until else leaves)

    if now + link.minutes > link.closes {
      is_partway = now < link.closes
      if is_partway {
        stretches.push(Stretch { link, enters: now, until: link.closes })
      }

      minute = max(now, link.closes)
      return Drive { stretches, ends: minute, halt: Halt { link, minute, is_partway } }
    }

    stretches.push(Stretch { link, enters: now, until: now + link.minutes })
    now += link.minutes
  }

  Drive { stretches, ends: now, halt: none }
}

// `is_caught` says that the storm would close this way too soon.
data Reached { minute: Int, way: List<Link>, is_caught: Bool }

// The quickest way that will stay open, if there is one.
pub fn open_way(links: [Link], from: Int, to: Int, leaves: Int) -> List<Link>? {
  claim if result is some(way) { gets_through(links, way, from, to, leaves) }
  claim every other: List<Link> {
    if gets_through(links, other, from, to, leaves) { is_no_slower(result, other) }
  }

  quickest(links, from, to, leaves, :stormy)
}

// The way that a driver would take on a calm day.
pub fn usual_way(links: [Link], from: Int, to: Int) -> List<Link>? {
  claim if result is some(way) { leads(links, way, from, to) }
  claim every other: List<Link> {
    if leads(links, other, from, to) { is_no_slower(result, other) }
  }

  quickest(links, from, to, 0, :calm)
}

// It's one of the quickest ways on a calm day.
pub spec fn is_usual(links: [Link], way: [Link], from: Int, to: Int) -> Bool {
  leads(links, way, from, to) and every other: List<Link> {
    if leads(links, other, from, to) { time_taken(way) <= time_taken(other) }
  }
}

// Whether a driver who goes as on a calm day may meet a closed route. Where several ways are
// equally quick, there's no telling which that driver would take.
pub fn usual_way_may_close(links: [Link], from: Int, to: Int, leaves: Int) -> Bool {
  claim result == any way: List<Link> {
    is_usual(links, way, from, to) and not stays_open(way, leaves)
  }

  way = quickest(links, from, to, leaves, :unlucky) else return false
  drive(way, leaves).halt is not none
}

pub spec fn is_no_slower(found: List<Link>?, other: [Link]) -> Bool {
  found is some(way) and time_taken(way) <= time_taken(other)
}

// Nothing closes on a calm day. On an unlucky one the driver chooses as if it were calm, and of
// equally quick ways, takes one that closes.
type Day = calm | stormy | unlucky

spec fn will_do(links: [Link], way: [Link], from: Int, to: Int, leaves: Int, day: Day) -> Bool {
  leads(links, way, from, to) and (day != :stormy or stays_open(way, leaves))
}

// Routes never reopen, so it's always best to reach a place as early as possible.
fn quickest(links: [Link], from: Int, to: Int, leaves: Int, day: Day) -> List<Link>? {
  claim if result is some(way) { will_do(links, way, from, to, leaves, day) }
  claim every other: List<Link> {
    if will_do(links, other, from, to, leaves, day) { is_no_slower(result, other) }
  }

  claim every other: List<Link> {
    if day == :unlucky and leads(links, other, from, to) and not stays_open(other, leaves) {
      result is some(way) and (time_taken(way) < time_taken(other) or not stays_open(way, leaves))
    }
  }

  var best = Map<Int, Reached>()
  best[from] = Reached { minute: leaves, way: [], is_caught: false }

  // Every entry is a way that really works, and the passes stop when no link can better one.
  while improve(edit best, links, from, leaves, day) {}

  prove every other: List<Link> {
    if will_do(links, other, from, to, leaves, day) {
      is_reached_by(best, to, leaves + time_taken(other))
    }
  } by {
    none_is_quicker(links, best, other, from, to, leaves, day)
  }

  prove every other: List<Link> {
    if day == :unlucky and leads(links, other, from, to) and not stays_open(other, leaves) {
      is_caught_by(best, to, leaves + time_taken(other))
    }
  } by {
    none_is_unluckier(links, best, other, from, to, leaves, day)
  }

  best.get(to)?.way
}

// Works forward along each link, and returns whether that changed the way to any place.
fn improve(edit best: Map<Int, Reached>, links: [Link], from: Int, leaves: Int, day: Day) -> Bool {
  proved require all_real(links, best, from, leaves, day) and is_reached_by(best, from, leaves)
  claim all_real(links, best, from, leaves, day) and is_reached_by(best, from, leaves)
  claim result or every link in links { is_settled(best, link, day) }

  var has_improved = false
  for link in links {
    start = best.get(link.from) else continue
    minute = start.minute + link.minutes
    is_caught = start.is_caught or minute > link.closes
    if day == :stormy and is_caught { continue }
    if best.get(link.to) is some(known) {
      wins_a_tie = day == :unlucky and is_caught and not known.is_caught
      if known.minute < minute or (known.minute == minute and not wins_a_tie) { continue }
    }

    proof goes_on(links, start.way, link, from, leaves)
    best[link.to] = Reached { minute, way: start.way + [link], is_caught }
    has_improved = true
  }

  has_improved
}

// The rest of this file is the proof.
spec fn all_real(links: [Link], best: Map<Int, Reached>, from: Int, leaves: Int, day: Day) -> Bool {
  every place, reached in best {
    will_do(links, reached.way, from, place, leaves, day)
      and reached.minute == leaves + time_taken(reached.way)
      and reached.is_caught == not stays_open(reached.way, leaves)
  }
}

spec fn is_reached_by(best: Map<Int, Reached>, place: Int, minute: Int) -> Bool {
  best.get(place) is some(reached) and reached.minute <= minute
}

// A way that closes, and gets there at this minute, wouldn't replace the one that's known.
spec fn is_caught_by(best: Map<Int, Reached>, place: Int, minute: Int) -> Bool {
  best.get(place) is some(reached)
    and (reached.minute < minute or (reached.minute == minute and reached.is_caught))
}

// This link offers nothing better than what's known.
spec fn is_settled(best: Map<Int, Reached>, link: Link, day: Day) -> Bool {
  start = best.get(link.from) else return true
  minute = start.minute + link.minutes
  if day == :unlucky and (start.is_caught or minute > link.closes) {
    return is_caught_by(best, link.to, minute)
  }

  (day == :stormy and minute > link.closes) or is_reached_by(best, link.to, minute)
}

// A way that stays open would also have done so for an earlier start.
pub proof fn sooner_is_safe(way: [Link], sooner: Int, later: Int) {
  claim if sooner <= later and stays_open(way, later) { stays_open(way, sooner) }

  if way.first() is some(first) {
    sooner_is_safe(way[1..], sooner + first.minutes, later + first.minutes)
  }
}

// No link is open after the drill ends.
pub proof fn ends_by_dark(way: [Link], leaves: Int) {
  claim if way.size > 0 and stays_open(way, leaves) { leaves + time_taken(way) <= clock.length }

  if way.first() is some(first) { ends_by_dark(way[1..], leaves + first.minutes) }
}

// The first part of a way leads to where the rest of it begins.
pub proof fn stops_short(links: [Link], way: [Link], from: Int, to: Int, done: Int) {
  claim if leads(links, way, from, to) and 0 <= done < way.size {
    leads(links, way[..done], from, way[done].from)
  }

  if way.first() is some(first) { stops_short(links, way[1..], first.to, to, done - 1) }
}

// A way can be made longer by a link that starts where it ends.
proof fn goes_on(links: [Link], way: [Link], link: Link, from: Int, leaves: Int) {
  claim if leads(links, way, from, link.from) and links.has(link) {
    leads(links, way + [link], from, link.to)
  }

  claim stays_open(way + [link], leaves)
    == (stays_open(way, leaves) and leaves + time_taken(way) + link.minutes <= link.closes)

  if way.first() is some(first) {
    goes_on(links, way[1..], link, first.to, leaves + first.minutes)
  }
}

// Once no single link offers anything better, no longer way does either.
proof fn none_is_quicker(
  links: [Link],
  best: Map<Int, Reached>,
  way: [Link],
  from: Int,
  to: Int,
  leaves: Int,
  day: Day,
) {
  require every link in links { is_settled(best, link, day) }
  claim if is_reached_by(best, from, leaves) and will_do(links, way, from, to, leaves, day) {
    is_reached_by(best, to, leaves + time_taken(way))
  }

  if way.first() is some(first) {
    none_is_quicker(links, best, way[1..], first.to, to, leaves + first.minutes, day)
  }
}

// Nor, on an unlucky day, does a longer way that closes.
proof fn none_is_unluckier(
  links: [Link],
  best: Map<Int, Reached>,
  way: [Link],
  from: Int,
  to: Int,
  leaves: Int,
  day: Day,
) {
  require every link in links { is_settled(best, link, day) }
  claim if day == :unlucky
      and is_reached_by(best, from, leaves)
      and leads(links, way, from, to)
      and (is_caught_by(best, from, leaves) or not stays_open(way, leaves)) {
    is_caught_by(best, to, leaves + time_taken(way))
  }

  if way.first() is some(first) {
    none_is_unluckier(links, best, way[1..], first.to, to, leaves + first.minutes, day)
  }
}
