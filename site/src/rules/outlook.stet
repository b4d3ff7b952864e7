// The plan is tried against four storms: the one that was drawn, and three that are worse.
import ./clock
import ./departure { LastDeparture }
import ./drill { Drill }
import ./network { Network }
import ./rehearsal { Rehearsal }
import ./village { Place }
import ./weather { Variation, Weather }

pub table Trial | is_earlier: Bool | is_wider: Bool {
  as_drawn      | false            | false
  earlier       | true             | false
  wider         | false            | true
  both          | true             | true
}

pub fn Trial.variation(self, worse: Variation) -> Variation {
  Variation {
    earlier: if @is_earlier { worse.earlier } else { 0 },
    wider: if @is_wider { worse.wider } else { 0 },
  }
}

pub fn Trial.label(self, worse: Variation) -> Text {
  match self {
    :as_drawn => "As drawn"
    :earlier => "{clock.duration(worse.earlier)} earlier"
    :wider => "{worse.wider}% wider"
    :both => "Earlier and wider"
  }
}

// How the drill goes under one storm. The departures are by the id of the neighborhood.
pub data Outlook {
  key trial: Trial,
  weather: Weather,
  network: Network,
  rehearsal: Rehearsal,
  departures: Map<Int, LastDeparture> = Map(),
}

// There's one for each trial, in their order.
pub fn outlooks(drill: Drill) -> List<Outlook> {
  var all = Trial.all.map(trial => {
    weather = Weather(drill.storm, trial.variation(drill.worse))
    network = Network(drill.village, weather)
    Outlook { trial, weather, network, rehearsal: Rehearsal(drill.village, network, drill.trips) }
  })

  // Room in the shelters is judged by the plan as it's meant to go. Otherwise a worse storm could
  // give one neighborhood more time, by stranding another.
  planned = copy all[Int(Trial.as_drawn)].rehearsal.at_end
  for edit outlook in all {
    outlook.departures = Map.of(drill.village.neighborhoods(), home => {
      (home.id, departure.last_departure(drill.village, outlook.network, planned, home))
    })
  }

  all
}

pub fn Outlook.departure_of(self, home: Int) -> LastDeparture {
  @departures.get(home) else :no_route
}

pub fn Outlook.last_minute_of(self, home: Int) -> Int? {
  if @departures.get(home) is some(:by(found)) { found.minute } else { none }
}

// Those that have no departure at all come first.
pub fn Outlook.by_urgency(self, homes: [Place]) -> List<Place> {
  homes.sorted_by(home => @last_minute_of(home.id) else -1)
}

pub fn Outlook.people_stranded(self) -> Int { @rehearsal.at_end.people_unsheltered() }
