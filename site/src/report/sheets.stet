// The rows of the briefing's tables, as the text that's printed.
import fields
import ../rules/clock { time_of_day }
import ../rules/outlook { Outlook }
import ../rules/village { Village, people_in }
import ../wording

// Something that has a time under each of the four storms.
pub data Comparison {
  id: Text,
  name: Text,
  note: Text,
  as_drawn: Text,
  earlier: Text,
  wider: Text,
  both: Text,
}

pub data Errand {
  id: Text,
  vehicle: Text,
  starts: Text,
  home: Text,
  sets_out: Text,
  shelter: Text,
  arrives: Text,
  aboard: Text,
}

pub Comparison is fields.Fields
pub Errand is fields.Fields

fn compare(id: Int, name: Str, note: Str, cells: [Text]) -> Comparison {
  [as_drawn, earlier, wider, both] = cells else panic("there are four storms")
  Comparison { id: "{id}", name, note, as_drawn, earlier, wider, both }
}

pub fn departures(village: Village, outlooks: [Outlook]) -> List<Comparison> {
  outlooks[0].by_urgency(village.neighborhoods()).map(home => {
    times = outlooks.map(it => {
      last = it.departure_of(home.id)
      "{wording.deadline(last)}\n{wording.deadline_detail(village, home, last)}"
    })

    compare(home.id, home.name, "{home.population()}", times)
  })
}

pub fn closings(village: Village, outlooks: [Outlook]) -> List<Comparison> {
  in_order =
    village.routes.sorted_by(route => outlooks[0].network.closing_of(route.id) else clock.length)
  in_order.map(route => {
    times = outlooks.map(
      it => it.network.closing_of(route.id).map(minute => time_of_day(minute)) else "Stays open"
    )
    compare(route.id, village.name_of(route), "{route.limit} km/h", times)
  })
}

pub fn errands(village: Village, under: Outlook) -> List<Errand> {
  under.rehearsal.journeys.map(made => {
    passengers = under.rehearsal.passengers_of(made.trip.id)
    is_useful = made.outcome is :completed and not passengers.is_empty()
    way = if made.outcome is :completed { made.carrying.map(it => it.link) } else { [] }
    Errand {
      id: "{made.trip.id}",
      vehicle: made.trip.vehicle.label,
      starts: time_of_day(made.starts),
      home: village.place(made.trip.home).name,
      sets_out: if made.sets_out is some(minute) { time_of_day(minute) } else { "–" },
      shelter: wording.destination(village, made.trip.shelter, way),
      arrives: if made.outcome is :completed { time_of_day(made.ends) } else { "–" },
      aboard: if is_useful {
        wording.family_list(passengers)
      } else {
        wording.outcome(village, made, people_in(passengers))
      },
    }
  })
}
