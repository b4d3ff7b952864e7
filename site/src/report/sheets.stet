// The rows of the briefing's tables, as the text that's printed.
import fields
import ../rules/clock { time_of_day }
import ../rules/journey { Journey }
import ../rules/outlook { Outlook, as_drawn_in }
import ../rules/village { Vehicle, Village, people_in }
import ../wording/amounts { family_list }
import ../wording/departure_words
import ../wording/trip_words
import ../wording/way_words

// Something that has a time under each of the four storms.
pub data Comparison {
  id: Text,
  name: Text,
  note: Text,
  as_drawn: Text,
  earlier: Text,
  wider: Text,
  both: Text,
}

// A trip under one storm. Each table of trips prints some of these cells.
pub data TripRow {
  id: Text,
  vehicle: Text,
  planned_start: Text,
  starts: Text,
  home: Text,
  sets_out: Text,
  shelter: Text,
  arrives: Text,
  // The families that it brings, or if it brings nobody, what happens.
  outcome: Text,
}

pub data Sheltered { id: Text, name: Text, size: Text, home: Text, shelter: Text }

pub Comparison is fields.Fields
pub TripRow is fields.Fields
pub Sheltered is fields.Fields

fn compare(id: Int, name: Str, note: Str, cells: [Text]) -> Comparison {
  [as_drawn, earlier, wider, both] = cells else panic("there are four storms")
  Comparison { id: "{id}", name, note, as_drawn, earlier, wider, both }
}

pub fn departures(village: Village, outlooks: [Outlook]) -> List<Comparison> {
  as_drawn_in(outlooks).departures_by_urgency().map(drawn => {
    home = drawn.origin
    times = outlooks.map(it => {
      last = it.departure_of(home.id) else panic("each storm has the same places")
      "{departure_words.headline(last)}\n{departure_words.detail(village, last)}"
    })

    compare(home.id, home.name, "{people_in(home.families)}", times)
  })
}

pub fn already_sheltered(village: Village) -> List<Sheltered> {
  village.places.flat_map(home => home.families().filter_map(family => {
    Sheltered {
      id: "{family.id}",
      name: family.name,
      size: "{family.size}",
      home: home.name,
      shelter: village.place(try family.starts_in).name,
    }
  }))
}

pub fn closings(village: Village, outlooks: [Outlook]) -> List<Comparison> {
  as_drawn = as_drawn_in(outlooks).network
  in_order = village.routes.sorted_by(route => as_drawn.closing_of(route.id) else clock.length)
  in_order.map(route => {
    times = outlooks.map(
      it => it.network.closing_of(route.id).map(minute => time_of_day(minute)) else "Stays open"
    )
    compare(route.id, village.name_of(route), "{route.limit} km/h", times)
  })
}

pub fn trips(village: Village, under: Outlook) -> List<TripRow> {
  under.rehearsal.journeys.map(made => trip_row(village, under, made))
}

pub fn detours(village: Village, as_drawn: Outlook, under: Outlook) -> List<TripRow> {
  under.detours(as_drawn).map(made => trip_row(village, under, made))
}

pub fn failed_trips(village: Village, under: Outlook) -> List<TripRow> {
  failed = under.rehearsal.journeys.filter(made => made.outcome is not :completed)
  failed.map(made => trip_row(village, under, made))
}

fn trip_row(village: Village, under: Outlook, made: Journey) -> TripRow {
  passengers = under.rehearsal.passengers_of(made.trip.id)
  (home, shelter) = ways_of(village, made)
  TripRow {
    id: "{made.trip.id}",
    vehicle: made.trip.vehicle.label,
    planned_start: time_of_day(made.trip.starts),
    starts: time_of_day(made.starts),
    home,
    sets_out: if made.sets_out is some(minute) { time_of_day(minute) } else { "–" },
    shelter,
    arrives: if made.outcome is :completed { time_of_day(made.ends) } else { "–" },
    outcome: if under.rehearsal.brings_anyone(made) {
      family_list(passengers)
    } else {
      trip_words.outcome(village, made, people_in(passengers))
    },
  }
}

// A trip's pick-up and its shelter, each with the way there if the trip succeeds.
fn ways_of(village: Village, made: Journey) -> (Text, Text) {
  (home, shelter) = (made.trip.home, made.trip.shelter)
  purpose = if village.is_for_waiting(shelter) { ", to wait" } else { "" }
  if made.outcome is not :completed {
    return (village.place(home).name, "{village.place(shelter).name}{purpose}")
  }

  (
    way_words.place_via(village, home, made.fetching.map(it => it.link)),
    way_words.place_via(village, shelter, made.carrying.map(it => it.link)) + purpose,
  )
}

// A trip that's called off leaves its vehicle somewhere else, and may free it sooner. A driver has
// to know that in order to make the trips that succeed after it.
pub fn turnings_back(village: Village, under: Outlook) -> List<Text> {
  var notes = List<Text>()
  for vehicle in Vehicle.all {
    track = under.rehearsal.journeys.filter(
      it => it.trip.vehicle == vehicle and it.outcome is :completed | :called_off(_)
    )
    last_success = track.find_last_where(it => it.outcome is :completed) else continue
    for i, made in track[..last_success] {
      :called_off(halt) = made.outcome else continue
      later = track[i + 1..last_success + 1]

      // The next one that's called off has a note of its own, which takes over from this.
      last = later.find_where(it => it.outcome is :called_off(_)) else later.size - 1
      notes.push(trip_words.turning_back(village, made, halt, later[..last + 1]))
    }
  }

  notes
}
