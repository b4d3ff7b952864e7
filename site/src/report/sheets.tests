import ../rules/leg { Leg }
import ../rules/model { Hop }
import ../rules/outlook
import ../rules/samples { sample_count, sample_drill }

// One leg of a last departure, with the words that the sheet has for it and the minute that they
// give.
data PrintedLeg { from: Int, leg: Leg, hops: List<Hop>, words: Text, leaves: Int }

fn printed_legs(village: Village, outlooks: [Outlook]) -> List<PrintedLeg> {
  var printed = List<PrintedLeg>()
  for row in departures(village, outlooks) {
    home = row.id.to_int() else panic("a row's id is its place's")
    for i, cell in [row.as_drawn, row.earlier, row.wider, row.both] {
      :by(found) = outlook.listed(outlooks[i], home).timing else continue
      parts = cell.split_text(" Then ")
      expect parts.size == found.legs().size
      for done, leg in found.legs() {
        from = if done == 0 { home } else { found.leg.shelter }
        time = if done == 0 {
          cell[..5]
        } else {
          between(cell, "leaving {village.place(from).name} by ", ",") else ""
        }

        hops = model.hops_for(village, outlooks[i].weather, leg.vehicle)
        printed.push(PrintedLeg { from, leg, hops, words: parts[done], leaves: minute_of(time) })
      }
    }
  }

  printed
}

test "each time on the sheet comes with its vehicle, its shelter and every place on its way" {
  set_time_limit(120s)
  for seed in 0..sample_count {
    drill = sample_drill(seed)
    for printed in printed_legs(drill.village, outlook.outlooks(drill)) {
      (leg, words) = (printed.leg, printed.words)
      expect printed.leaves == leg.minute and words.contains(leg.vehicle.label)
      for link in leg.way { expect words.contains(drill.village.place(link.to).name) }
      if leg.comes_by is some(minute) { expect words.contains("base by {time_of_day(minute)}") }
    }
  }
}

// Every way that a driver could take some words to mean. They're those after a place's name, such
// as " via Mill and Market (by the Mill–Market road)".
fn ways_meant(village: Village, hops: [Hop], from: Int, to: Int, words: Str) -> List<List<Hop>> {
  (places, routes) = words.trim_suffix(", to wait").cut_text(" (by the ")
  stops = places.trim_prefix(" via ").replace(" and ", ", ")
  model.ways(hops, from, to).filter(way => {
    passed = way.filter(hop => hop.to != to).map(hop => Text(village.place(hop.to).name))
    taken = way.map(hop => village.name_of(village.route(hop.route)))
    passed.join(", ") == stops
      and if routes is some(named) {
        named.trim_suffix(")").split_text(" and the ").all(name => taken.has(name))
      } else {
        true
      }
  })
}

fn between(text: Str, before: Str, after: Str) -> Str? {
  (try text.cut_text(before).1).cut_text(after).0
}

test "each way to a shelter on the sheet can be read in only one way, which stays open" {
  set_time_limit(120s)
  for seed in 0..sample_count {
    drill = sample_drill(seed)
    (village, outlooks) = (drill.village, outlook.outlooks(drill))
    for i, row in trips(village, outlooks[0]) {
      made = outlooks[0].rehearsal.journeys[i]
      if made.outcome is not :completed { continue }
      hops = model.hops_for(village, outlooks[0].weather, made.trip.vehicle)
      words = row.shelter.trim_prefix(village.place(made.trip.shelter).name)
      meant = ways_meant(village, hops, made.trip.home, made.trip.shelter, words)
      expect meant.size == 1
      expect model.follow(meant[0], made.trip.home, minute_of(row.sets_out)).has_arrived
    }

    legs = printed_legs(village, outlooks)
    for i, printed in legs {
      (from, to) = (printed.from, printed.leg.shelter)
      rest = printed.words.cut_text(" to {village.place(to).name}").1 else panic("no way out")
      way = rest.cut_text(", before").0.cut_text(", in time").0.cut_text(", leaving").0
      meant = ways_meant(village, printed.hops, from, to, way)
      expect meant.size == 1
      stop = model.follow(meant[0], from, printed.leaves)
      expect stop.has_arrived

      // It's at a waiting shelter when the sheet says, which is in time for the next leg's
      // boarding.
      if village.is_for_waiting(to) {
        expect stop.minute == minute_of(between(rest, "arriving at ", ".") else "")
        expect legs[i + 1].from == to and stop.minute + model.boarding <= legs[i + 1].leaves
      }
    }
  }
}

test "a driver keeps each last departure by its way in, which is named just when a usual way would fail" {
  set_time_limit(120s)
  var named = 0
  for seed in 0..sample_count {
    drill = sample_drill(seed)
    village = drill.village
    for printed in printed_legs(village, outlook.outlooks(drill)) {
      base = village.setup(printed.leg.vehicle).base else panic("it has a base")
      all = model.ways(printed.hops, base, printed.from)
      usual = all.filter(way => all.all(other => model.minutes_of(way) <= model.minutes_of(other)))
      words = between(printed.words, "Its way in from {village.place(base).name} is", ".")
      ways = if words is some(given) {
        ways_meant(village, printed.hops, base, printed.from, given.trim_prefix(" direct"))
      } else {
        usual
      }

      // Unless told to come early, a driver sets off just in time to board.
      boards = printed.leaves - model.boarding
      starts = between(printed.words, "base by ", ",").map(time => minute_of(time))
        else boards - model.minutes_of(ways[0])
      for way in ways {
        stop = model.follow(way, base, starts)
        expect starts >= 0 and stop.has_arrived and stop.minute <= boards
      }

      if words is none { continue }
      named += 1
      expect ways.size == 1 and usual.any(way => not model.follow(way, base, starts).has_arrived)
    }
  }

  expect named > 0
}

// What a driver reads of a trip.
data Orders { starts: Text, home: Text, shelter: Text }

// They're from the trip's row for the storm as drawn, unless it has a detour in this one.
fn orders_for(village: Village, as_drawn: Outlook, under: Outlook, trip: Int) -> Orders {
  if detours(village, as_drawn, under).first_where(it => it.id == "{trip}") is some(detour) {
    return Orders { starts: detour.planned_start, home: detour.home, shelter: detour.shelter }
  }

  row = trips(village, as_drawn).first_where(it => it.id == "{trip}")
    else panic("each trip has a row")
  expect row.arrives != "–"
  Orders { starts: row.starts, home: row.home, shelter: row.shelter }
}

// Takes the one way that some words give to a place, and returns the minute at which it gets there.
fn drive_by(village: Village, hops: [Hop], from: Int, to: Int, words: Str, leaves: Int) -> Int {
  expect words.starts_with(village.place(to).name)
  meant = ways_meant(village, hops, from, to, words.trim_prefix(village.place(to).name))
  expect meant.size == 1
  stop = model.follow(meant[0], from, leaves)
  expect stop.has_arrived
  stop.minute
}

test "a driver who follows the sheet from the base makes each trip that succeeds in a storm" {
  set_time_limit(120s)
  for seed in 0..sample_count {
    drill = sample_drill(seed)
    (village, outlooks) = (drill.village, outlook.outlooks(drill))
    for under in outlooks {
      for vehicle in Vehicle.all { follow_the_sheet(village, outlooks[0], under, vehicle) }
    }
  }
}

fn follow_the_sheet(village: Village, as_drawn: Outlook, under: Outlook, vehicle: Vehicle) {
  hops = model.hops_for(village, under.weather, vehicle)
  track = under.rehearsal.journeys.filter(it => it.trip.vehicle == vehicle)
  last_success = track.find_last_where(it => it.outcome is :completed) else return
  var notes = Deque<Text>(), starts_given = Deque<Int>()
  for note in turnings_back(village, under) {
    if note.starts_with(vehicle.label) { notes.push_back(note) }
  }

  var place = village.setup(vehicle).base else panic("it has a base"), now = 0
  for made in track[..last_success + 1] {
    trip = made.trip
    if made.outcome is :completed {
      orders = orders_for(village, as_drawn, under, trip.id)
      starts = starts_given.pop_front() else minute_of(orders.starts)
      now = drive_by(village, hops, place, trip.home, orders.home, max(now, starts))
      leaves = now + trip.waits + model.boarding
      now = drive_by(village, hops, trip.home, trip.shelter, orders.shelter, leaves)
      place = trip.shelter
      expect now == made.ends
    } else if made.outcome is :called_off(_) {
      note = notes.pop_front() else panic("the sheet doesn't say that it's called off")
      starts = minute_of(between(note, "'s ", " trip") else "")
      words = between(note, "as far as ", ".") else between(note, "leaves ", ".") else ""
      stop = village.places.first_where(it => words.starts_with(it.name)) else panic("no place")
      now = drive_by(village, hops, place, stop.id, words, max(now, starts))
      place = stop.id
      starts_given.clear()
      for rest in note.split_text(" at ")[1..] { starts_given.push_back(minute_of(rest[..5])) }
    }
  }

  expect notes.is_empty() and starts_given.is_empty()
}

test "a trip is a detour just when it succeeds, and as drawn fails or takes other routes" {
  set_time_limit(120s)
  var kinds = Set<(Bool, Bool)>()
  for seed in 0..sample_count {
    drill = sample_drill(seed)
    outlooks = outlook.outlooks(drill)
    for under in outlooks[1..] {
      listed = detours(drill.village, outlooks[0], under).map(it => it.id)
      for i, made in under.rehearsal.journeys {
        drawn = outlooks[0].rehearsal.journeys[i]
        hops = [made, drawn].map(
          it => (it.fetching + it.carrying).map(on => (on.link.route, on.link.to))
        )
        is_listed = listed.has("{made.trip.id}")
        expect is_listed
          == (made.outcome is :completed
            and (drawn.outcome is not :completed or hops[0] != hops[1]))
        kinds.add((is_listed, drawn.outcome is :completed))
      }
    }
  }

  expect kinds.size == 4
}

fn minute_of(time: Str) -> Int { clock.parse(time) else panic("{time} isn't a time") }
