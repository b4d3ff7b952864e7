// The plan is tried against four storms: the one that was drawn, and three that are worse.
import ./clock
import ./departure { LastDeparture, is_last_departure }
import ./drill { Drill }
import ./journey { Journey }
import ./network { Network, links_in, shows_closings }
import ./rehearsal { Rehearsal, are_fair, is_roll_of }
import ./roll { Roll }
import ./village { Place, Vehicle, Village }
import ./weather { Variation, Weather }

pub table Trial | is_earlier: Bool | is_wider: Bool {
  as_drawn      | false            | false
  earlier       | true             | false
  wider         | false            | true
  both          | true             | true
}

pub fn Trial.variation(self, worse: Variation) -> Variation {
  Variation {
    earlier: if @is_earlier { worse.earlier } else { 0 },
    wider: if @is_wider { worse.wider } else { 0 },
  }
}

pub fn Trial.label(self, worse: Variation) -> Text {
  match self {
    :as_drawn => "As drawn"
    :earlier => "{clock.duration(worse.earlier)} earlier"
    :wider => "{worse.wider}% wider"
    :both => "Earlier and wider"
  }
}

// How the drill goes under one storm. The departures are by the id of the neighborhood or waiting
// shelter.
pub data Outlook {
  key trial: Trial,
  weather: Weather,
  network: Network,
  rehearsal: Rehearsal,
  departures: Map<Int, LastDeparture> = Map(),
}

// There's one for each trial, in their order.
pub fn outlooks(drill: Drill) -> List<Outlook> {
  claim result.map(it => it.trial) == Trial.all
  claim every outlook in result { is_rehearsal_of(drill, outlook) }
  claim every outlook in result {
    are_last_departures(
      drill.village,
      outlook.network,
      result[0].rehearsal.at_end,
      outlook.departures,
    )
  }

  // Whatever the plan, no vehicle is ever on a route in a wind that has reached the route's limit.
  claim every outlook in result { keeps_out_of_the_wind(drill.village, outlook) }

  var all = List<Outlook>()
  for trial in Trial.all { all.push(rehearse_under(drill, trial)) }

  // Whom a departure is for, and the room in the shelters, are judged by the plan as it's meant to
  // go. Otherwise a worse storm could give one neighborhood more time, by stranding another.
  planned = copy as_drawn_in(all).rehearsal.at_end
  for edit outlook in all {
    outlook.departures = last_departures(drill.village, outlook.network, planned)
  }

  all
}

pub fn as_drawn_in(all: [Outlook]) -> read Outlook { all[Int(Trial.as_drawn)] }

fn rehearse_under(drill: Drill, trial: Trial) -> Outlook {
  claim result.trial == trial and is_rehearsal_of(drill, result)
  claim keeps_out_of_the_wind(drill.village, result)

  weather = Weather(drill.storm, trial.variation(drill.worse))
  network = Network(drill.village, weather)
  Outlook { trial, weather, network, rehearsal: Rehearsal(drill.village, network, drill.trips) }
}

fn last_departures(village: Village, network: Network, planned: Roll) -> Map<Int, LastDeparture> {
  claim are_last_departures(village, network, planned, result)

  var departures = Map<Int, LastDeparture>()
  for place in village.places {
    home = departure.origin_at(planned, place) else continue
    departures[place.id] = departure.last_departure(village, network, planned, home)
  }

  departures
}

// It's none unless the place is a neighborhood or a waiting shelter.
pub fn Outlook.departure_of(self, place: Int) -> read LastDeparture? { @departures.get(place) }

pub fn Outlook.last_minute_of(self, place: Int) -> Int? { (try @departure_of(place)).minute() }

pub fn Outlook.by_urgency(self, places: [Place]) -> List<Place> {
  places.sorted_by(place => @urgency_of(place.id))
}

pub fn Outlook.departures_by_urgency(self) -> List<LastDeparture> {
  @departures.values().sorted_by(last => @urgency_of(last.origin.id))
}

// The lowest comes first, which is a place that has no time to leave by at all.
fn Outlook.urgency_of(self, place: Int) -> Int { @last_minute_of(place) else -1 }

// The trips that succeed under this storm by other routes than as drawn, or that succeed only here.
pub fn Outlook.detours(self, as_drawn: Outlook) -> List<Journey> {
  @rehearsal.journeys.filter(made => {
    drawn = as_drawn.rehearsal.journey_of(made.trip.id) else panic("each storm tries every trip")
    made.outcome is :completed
      and (drawn.outcome is not :completed or drawn.routes() != made.routes())
  })
}

pub fn Outlook.people_stranded(self) -> Int {
  claim result == @rehearsal.at_end.households.sum(it => {
    if it.whereabouts is :sheltered(_) { 0 } else { Int(it.family.size) }
  })

  @rehearsal.at_end.people_unsheltered()
}

// The rest of this file says what the claims mean.

// The outlook has the drill's own village and trips, under the storm that its trial names.
spec fn is_rehearsal_of(drill: Drill, outlook: Outlook) -> Bool {
  (village, weather, network) = (drill.village, outlook.weather, outlook.network)
  identical(weather.storm, drill.storm)
    and weather.variation.earlier
      == (if outlook.trial is :earlier | :both { drill.worse.earlier } else { 0 })
    and weather.variation.wider
      == (if outlook.trial is :wider | :both { drill.worse.wider } else { 0 })
    and (every vehicle: Vehicle {
      network.links_for(vehicle) == links_in(village, weather, vehicle)
    })
    and shows_closings(village, weather, network)
    and are_fair(village, network, drill.trips, outlook.rehearsal.journeys)
    and is_roll_of(village, outlook.rehearsal.at_end)
}

spec fn keeps_out_of_the_wind(village: Village, outlook: Outlook) -> Bool {
  every made in outlook.rehearsal.journeys {
    every stretch in made.fetching + made.carrying {
      stretch.enters >= 0 and any route in village.routes {
        route.id == stretch.link.route and every minute in stretch.enters..stretch.until {
          outlook.weather.wind_on(village.line_of(route), minute) < route.limit
        }
      }
    }
  }
}

// Each neighborhood's and waiting shelter's id has an entry, which is the last departure of a place
// with that id.
spec fn are_last_departures(
  village: Village,
  network: Network,
  planned: Roll,
  departures: Map<Int, LastDeparture>,
) -> Bool {
  (every place in village.places {
    place.role is :shelter(_) | :junction or departures.has(place.id)
  })
    and every id, last in departures {
      is_last_departure(village, network, planned, last) and any place in village.places {
        place.id == id and departure.origin_at(planned, place) == last.origin
      }
    }
}
