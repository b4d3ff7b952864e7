import ../rules/model { Hop }
import ../rules/outlook
import ../rules/samples { sample_count, sample_drill }

test "each time on the sheet comes with its vehicle, its shelter and every place on its way" {
  set_time_limit(120s)
  for seed in 0..sample_count {
    drill = sample_drill(seed)
    outlooks = outlook.outlooks(drill)
    for row in departures(drill.village, outlooks) {
      home = row.id.to_int() else panic("a row's id is its neighborhood's")
      for i, cell in [row.as_drawn, row.earlier, row.wider, row.both] {
        :by(found) = outlooks[i].departure_of(home) else continue
        expect cell.starts_with(time_of_day(found.leg.minute))
          and cell.contains(found.leg.vehicle.label)
        for link in found.leg.way { expect cell.contains(drill.village.place(link.to).name) }
        if found.leg.comes_by is some(minute) {
          expect cell.contains("base by {time_of_day(minute)}")
        }
      }
    }
  }
}

// Every way that a driver could take some words to mean. They're those after a place's name, such
// as " via Mill and Market (by the Mill–Market road)".
fn ways_meant(village: Village, hops: [Hop], from: Int, to: Int, words: Str) -> List<List<Hop>> {
  (places, routes) = words.cut_text(" (by the ")
  stops = places.trim_prefix(" via ").replace(" and ", ", ")
  model.ways(hops, from, to).filter(way => {
    passed = way.filter(hop => hop.to != to).map(hop => Text(village.place(hop.to).name))
    taken = way.map(hop => village.name_of(village.route(hop.route)))
    passed.join(", ") == stops
      and if routes is some(named) {
        named.trim_suffix(")").split_text(" and the ").all(name => taken.has(name))
      } else {
        true
      }
  })
}

fn between(text: Str, before: Str, after: Str) -> Str? {
  (try text.cut_text(before).1).cut_text(after).0
}

test "each way to a shelter on the sheet can be read in only one way, which stays open" {
  set_time_limit(120s)
  for seed in 0..sample_count {
    drill = sample_drill(seed)
    (village, outlooks) = (drill.village, outlook.outlooks(drill))
    for i, row in errands(village, outlooks[0]) {
      made = outlooks[0].rehearsal.journeys[i]
      if made.outcome is not :completed { continue }
      hops = model.hops_for(village, outlooks[0].weather, made.trip.vehicle)
      words = row.shelter.trim_prefix(village.place(made.trip.shelter).name)
      meant = ways_meant(village, hops, made.trip.home, made.trip.shelter, words)
      expect meant.size == 1
      expect model.follow(meant[0], made.trip.home, minute_of(row.sets_out)).has_arrived
    }

    for row in departures(village, outlooks) {
      home = row.id.to_int() else panic("a row's id is its neighborhood's")
      for i, cell in [row.as_drawn, row.earlier, row.wider, row.both] {
        :by(found) = outlooks[i].departure_of(home) else continue
        hops = model.hops_for(village, outlooks[i].weather, found.leg.vehicle)
        words = between(cell, " to {village.place(found.leg.shelter).name}", ", before")
          else panic("no way out")
        meant = ways_meant(village, hops, home, found.leg.shelter, words)
        expect meant.size == 1
        expect model.follow(meant[0], home, minute_of(cell[..5])).has_arrived
      }
    }
  }
}

test "a driver keeps each last departure by its way in, which is named just when a usual way would fail" {
  set_time_limit(120s)
  var named = 0
  for seed in 0..sample_count {
    drill = sample_drill(seed)
    (village, outlooks) = (drill.village, outlook.outlooks(drill))
    for row in departures(village, outlooks) {
      home = row.id.to_int() else panic("a row's id is its neighborhood's")
      for i, cell in [row.as_drawn, row.earlier, row.wider, row.both] {
        :by(found) = outlooks[i].departure_of(home) else continue
        base = village.setup(found.leg.vehicle).base else panic("it has a base")
        hops = model.hops_for(village, outlooks[i].weather, found.leg.vehicle)
        all = model.ways(hops, base, home)
        usual =
          all.filter(way => all.all(other => model.minutes_of(way) <= model.minutes_of(other)))
        words = between(cell, "Its way in from {village.place(base).name} is", ".")
        ways = if words is some(given) {
          ways_meant(village, hops, base, home, given.trim_prefix(" direct"))
        } else {
          usual
        }

        // Unless told to come early, a driver sets off just in time to board.
        boards = minute_of(cell[..5]) - model.boarding
        starts = between(cell, "base by ", ",").map(time => minute_of(time))
          else boards - model.minutes_of(ways[0])
        for way in ways {
          stop = model.follow(way, base, starts)
          expect starts >= 0 and stop.has_arrived and stop.minute <= boards
        }

        if words is none { continue }
        named += 1
        expect ways.size == 1 and usual.any(way => not model.follow(way, base, starts).has_arrived)
      }
    }
  }

  expect named > 0
}

// The row that the sheet has for a trip in one storm, which is its detour if it has one.
fn printed_row(village: Village, as_drawn: Outlook, under: Outlook, trip: Int) -> Detour {
  if detours(village, as_drawn, under).first_where(it => it.id == "{trip}") is some(detour) {
    return detour
  }

  row = errands(village, as_drawn).first_where(it => it.id == "{trip}")
    else panic("each trip has a row")
  expect row.arrives != "–"
  Detour {
    id: row.id,
    vehicle: row.vehicle,
    starts: row.starts,
    home: row.home,
    shelter: row.shelter,
    arrives: row.arrives,
  }
}

// Takes the one way that some words give to a place, and returns the minute at which it gets there.
fn drive_by(village: Village, hops: [Hop], from: Int, to: Int, words: Str, leaves: Int) -> Int {
  expect words.starts_with(village.place(to).name)
  meant = ways_meant(village, hops, from, to, words.trim_prefix(village.place(to).name))
  expect meant.size == 1
  stop = model.follow(meant[0], from, leaves)
  expect stop.has_arrived
  stop.minute
}

test "a driver who follows the sheet from the base makes each trip that succeeds in a storm" {
  set_time_limit(120s)
  for seed in 0..sample_count {
    drill = sample_drill(seed)
    (village, outlooks) = (drill.village, outlook.outlooks(drill))
    for under in outlooks {
      for vehicle in Vehicle.all { follow_the_sheet(village, outlooks[0], under, vehicle) }
    }
  }
}

fn follow_the_sheet(village: Village, as_drawn: Outlook, under: Outlook, vehicle: Vehicle) {
  hops = model.hops_for(village, under.weather, vehicle)
  track = under.rehearsal.journeys.filter(it => it.trip.vehicle == vehicle)
  last_success = track.find_last_where(it => it.outcome is :completed) else return
  var notes = Deque<Text>(), starts_given = Deque<Int>()
  for note in turnings_back(village, under) {
    if note.starts_with(vehicle.label) { notes.push_back(note) }
  }

  var place = village.setup(vehicle).base else panic("it has a base"), now = 0
  for made in track[..last_success + 1] {
    trip = made.trip
    if made.outcome is :completed {
      row = printed_row(village, as_drawn, under, trip.id)
      starts = starts_given.pop_front() else minute_of(row.starts)
      now = drive_by(village, hops, place, trip.home, row.home, max(now, starts))
      leaves = now + trip.waits + model.boarding
      now = drive_by(village, hops, trip.home, trip.shelter, row.shelter, leaves)
      place = trip.shelter
      expect now == made.ends
    } else if made.outcome is :called_off(_) {
      note = notes.pop_front() else panic("the sheet doesn't say that it's called off")
      starts = minute_of(between(note, "'s ", " trip") else "")
      words = between(note, "as far as ", ".") else between(note, "leaves ", ".") else ""
      stop = village.places.first_where(it => words.starts_with(it.name)) else panic("no place")
      now = drive_by(village, hops, place, stop.id, words, max(now, starts))
      place = stop.id
      starts_given.clear()
      for rest in note.split_text(" at ")[1..] { starts_given.push_back(minute_of(rest[..5])) }
    }
  }

  expect notes.is_empty() and starts_given.is_empty()
}

test "a trip is a detour just when it succeeds, and as drawn fails or takes other routes" {
  set_time_limit(120s)
  var kinds = Set<(Bool, Bool)>()
  for seed in 0..sample_count {
    drill = sample_drill(seed)
    outlooks = outlook.outlooks(drill)
    for under in outlooks[1..] {
      listed = detours(drill.village, outlooks[0], under).map(it => it.id)
      for i, made in under.rehearsal.journeys {
        drawn = outlooks[0].rehearsal.journeys[i]
        hops = [made, drawn].map(
          it => (it.fetching + it.carrying).map(on => (on.link.route, on.link.to))
        )
        is_listed = listed.has("{made.trip.id}")
        expect is_listed
          == (made.outcome is :completed
            and (drawn.outcome is not :completed or hops[0] != hops[1]))
        kinds.add((is_listed, drawn.outcome is :completed))
      }
    }
  }

  expect kinds.size == 4
}

fn minute_of(time: Str) -> Int { clock.parse(time) else panic("{time} isn't a time") }
