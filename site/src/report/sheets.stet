// The rows of the briefing's tables, as the text that's printed.
import fields
import ../rules/clock { time_of_day }
import ../rules/departure { LastDeparture }
import ../rules/journey { Journey }
import ../rules/outlook { Outlook }
import ../rules/village { Village, people_in }
import ../wording

// Something that has a time under each of the four storms.
pub data Comparison {
  id: Text,
  name: Text,
  note: Text,
  as_drawn: Text,
  earlier: Text,
  wider: Text,
  both: Text,
}

pub data Errand {
  id: Text,
  vehicle: Text,
  starts: Text,
  home: Text,
  sets_out: Text,
  shelter: Text,
  arrives: Text,
  aboard: Text,
}

pub Comparison is fields.Fields
pub Errand is fields.Fields

fn compare(id: Int, name: Str, note: Str, cells: [Text]) -> Comparison {
  [as_drawn, earlier, wider, both] = cells else panic("there are four storms")
  Comparison { id: "{id}", name, note, as_drawn, earlier, wider, both }
}

pub fn departures(village: Village, outlooks: [Outlook]) -> List<Comparison> {
  outlooks[0].by_urgency(village.neighborhoods()).map(home => {
    times = outlooks.map(it => deadline_cell(it.departure_of(home.id)))
    compare(home.id, home.name, "{home.population()}", times)
  })
}

fn deadline_cell(last: LastDeparture) -> Text {
  if last is :by(found) and found.comes_by is some(minute) {
    return "{wording.deadline(last)}, if {found.vehicle.label} leaves its base by {time_of_day(minute)}"
  }

  wording.deadline(last)
}

pub fn closings(village: Village, outlooks: [Outlook]) -> List<Comparison> {
  in_order =
    village.routes.sorted_by(route => outlooks[0].network.closing_of(route.id) else clock.length)
  in_order.map(route => {
    times = outlooks.map(
      it => it.network.closing_of(route.id).map(minute => time_of_day(minute)) else "Stays open"
    )
    compare(route.id, village.name_of(route), "{route.limit} km/h", times)
  })
}

pub fn errands(village: Village, under: Outlook) -> List<Errand> {
  under.rehearsal.journeys.map(made => {
    passengers = under.rehearsal.passengers_of(made.trip.id)
    is_useful = made.outcome is :completed and not passengers.is_empty()
    Errand {
      id: "{made.trip.id}",
      vehicle: made.trip.vehicle.label,
      starts: time_of_day(made.starts),
      home: village.place(made.trip.home).name,
      sets_out: if made.sets_out is some(minute) { time_of_day(minute) } else { "–" },
      shelter: destination(village, made),
      arrives: if made.outcome is :completed { time_of_day(made.ends) } else { "–" },
      aboard: if is_useful {
        wording.family_list(passengers)
      } else {
        wording.outcome(village, made, people_in(passengers))
      },
    }
  })
}

// The driver may have to go the long way round, so the sheet names the places on the way.
fn destination(village: Village, made: Journey) -> Text {
  shelter = village.place(made.trip.shelter).name
  if made.outcome is not :completed or made.carrying.size < 2 { return shelter }
  stops = made.carrying[1..].map(stretch => Text(village.place(stretch.link.from).name))
  "{shelter}, via {stops.join(", ")}"
}
