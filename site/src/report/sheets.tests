import ../rules/model { Hop }
import ../rules/outlook
import ../rules/samples { sample_count, sample_drill }

test "each time on the sheet comes with its vehicle, its shelter and every place on its way" {
  set_time_limit(120s)
  for seed in 0..sample_count {
    drill = sample_drill(seed)
    outlooks = outlook.outlooks(drill)
    for row in departures(drill.village, outlooks) {
      home = row.id.to_int() else panic("a row's id is its neighborhood's")
      for i, cell in [row.as_drawn, row.earlier, row.wider, row.both] {
        :by(found) = outlooks[i].departure_of(home) else continue
        expect cell.starts_with(time_of_day(found.minute)) and cell.contains(found.vehicle.label)
        for link in found.way { expect cell.contains(drill.village.place(link.to).name) }
        if found.comes_by is some(minute) { expect cell.contains("base by {time_of_day(minute)}") }
      }
    }
  }
}

// Every way that a driver could take some words to mean. They're those after a place's name, such
// as " via Mill and Market (by the Mill–Market road)".
fn ways_meant(village: Village, hops: [Hop], from: Int, to: Int, words: Str) -> List<List<Hop>> {
  (places, routes) = words.cut_text(" (by the ")
  stops = places.trim_prefix(" via ").replace(" and ", ", ")
  model.ways(hops, from, to).filter(way => {
    passed = way.filter(hop => hop.to != to).map(hop => Text(village.place(hop.to).name))
    taken = way.map(hop => village.name_of(village.route(hop.route)))
    passed.join(", ") == stops
      and if routes is some(named) {
        named.trim_suffix(")").split_text(" and the ").all(name => taken.has(name))
      } else {
        true
      }
  })
}

fn between(text: Str, before: Str, after: Str) -> Str? {
  (try text.cut_text(before).1).cut_text(after).0
}

test "each way to a shelter on the sheet can be read in only one way, which stays open" {
  set_time_limit(120s)
  for seed in 0..sample_count {
    drill = sample_drill(seed)
    (village, outlooks) = (drill.village, outlook.outlooks(drill))
    for i, row in errands(village, outlooks[0]) {
      made = outlooks[0].rehearsal.journeys[i]
      if made.outcome is not :completed { continue }
      hops = model.hops_for(village, outlooks[0].weather, made.trip.vehicle)
      words = row.shelter.trim_prefix(village.place(made.trip.shelter).name)
      meant = ways_meant(village, hops, made.trip.home, made.trip.shelter, words)
      expect meant.size == 1
      expect model.follow(meant[0], made.trip.home, minute_of(row.sets_out)).has_arrived
    }

    for row in departures(village, outlooks) {
      home = row.id.to_int() else panic("a row's id is its neighborhood's")
      for i, cell in [row.as_drawn, row.earlier, row.wider, row.both] {
        :by(found) = outlooks[i].departure_of(home) else continue
        hops = model.hops_for(village, outlooks[i].weather, found.vehicle)
        words = between(cell, " to {village.place(found.shelter).name}", ", before")
          else panic("no way out")
        meant = ways_meant(village, hops, home, found.shelter, words)
        expect meant.size == 1
        expect model.follow(meant[0], home, minute_of(cell[..5])).has_arrived
      }
    }
  }
}

test "a driver keeps each last departure by its way in, which is named just when a usual way would fail" {
  set_time_limit(120s)
  var named = 0
  for seed in 0..sample_count {
    drill = sample_drill(seed)
    (village, outlooks) = (drill.village, outlook.outlooks(drill))
    for row in departures(village, outlooks) {
      home = row.id.to_int() else panic("a row's id is its neighborhood's")
      for i, cell in [row.as_drawn, row.earlier, row.wider, row.both] {
        :by(found) = outlooks[i].departure_of(home) else continue
        base = village.setup(found.vehicle).base else panic("it has a base")
        hops = model.hops_for(village, outlooks[i].weather, found.vehicle)
        all = model.ways(hops, base, home)
        usual =
          all.filter(way => all.all(other => model.minutes_of(way) <= model.minutes_of(other)))
        words = between(cell, "Its way in from {village.place(base).name} is", ".")
        ways = if words is some(given) {
          ways_meant(village, hops, base, home, given.trim_prefix(" direct"))
        } else {
          usual
        }

        // Unless told to come early, a driver sets off just in time to board.
        boards = minute_of(cell[..5]) - model.boarding
        starts = between(cell, "base by ", ",").map(time => minute_of(time))
          else boards - model.minutes_of(ways[0])
        for way in ways {
          stop = model.follow(way, base, starts)
          expect starts >= 0 and stop.has_arrived and stop.minute <= boards
        }

        if words is none { continue }
        named += 1
        expect ways.size == 1 and usual.any(way => not model.follow(way, base, starts).has_arrived)
      }
    }
  }

  expect named > 0
}

// The ways to the neighborhood and to the shelter that the sheet gives for a trip in one storm.
fn printed_ways(village: Village, as_drawn: Outlook, under: Outlook, trip: Int) -> (Text, Text) {
  row = errands(village, as_drawn).first_where(it => it.id == "{trip}")
    else panic("each trip has a row")
  detour = detours(village, as_drawn, under).first_where(it => it.id == row.id) else {
    expect row.arrives != "–"
    return (row.home, row.shelter)
  }

  // A detour is listed only if the trip's own row won't do.
  expect row.arrives == "–"
    or (row.home, row.shelter) != (detour.home, detour.shelter)
    or under.rehearsal.journey_of(trip)?.fetching.first()?.link.from
      != as_drawn.rehearsal.journey_of(trip)?.fetching.first()?.link.from
  (detour.home, detour.shelter)
}

// Takes the one way that some words give to a place, and returns the minute at which it gets there.
fn drive_by(village: Village, hops: [Hop], from: Int, to: Int, words: Str, leaves: Int) -> Int {
  expect words.starts_with(village.place(to).name)
  meant = ways_meant(village, hops, from, to, words.trim_prefix(village.place(to).name))
  expect meant.size == 1
  stop = model.follow(meant[0], from, leaves)
  expect stop.has_arrived
  stop.minute
}

test "a driver who follows the sheet's ways for a storm makes each trip that succeeds in it" {
  set_time_limit(120s)
  for seed in 0..sample_count {
    drill = sample_drill(seed)
    (village, outlooks) = (drill.village, outlook.outlooks(drill))
    for under in outlooks {
      for made in under.rehearsal.journeys.filter(it => it.outcome is :completed) {
        trip = made.trip
        hops = model.hops_for(village, under.weather, trip.vehicle)
        (way_in, way_out) = printed_ways(village, outlooks[0], under, trip.id)
        from = made.fetching.first()?.link.from else trip.home
        comes = drive_by(village, hops, from, trip.home, way_in, made.starts)
        leaves = comes + trip.waits + model.boarding
        expect drive_by(village, hops, trip.home, trip.shelter, way_out, leaves) == made.ends
      }
    }
  }
}

fn minute_of(time: Str) -> Int { clock.parse(time) else panic("{time} isn't a time") }
