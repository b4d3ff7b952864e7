import ../rules/clock { time_of_day }
import ../rules/village { Route }
import ../state/document
import ../state/playback
import ../state/results
import ./fields { Panel, RemoveButton }

fn change_route(id: Int, make_change: fn(edit Route)) {
  document.change(open => if edit open.village.find_route(id) is some(route) {
    make_change(edit route)
  })
}

pub view RouteForm(id: Int) {
  route = document.village.find_route(id) else return
  wind = results.shown.weather.wind_on(document.village.line_of(route), playback.minute)

  <Panel title={document.village.name_of(route)}>
    <div class="pair">
      <label>
        "Wind limit in km/h"
        <input
          inputmode="numeric"
          value={route.limit}
          on.change={change_route(id, it => it.limit = value)}
        />
      </label>
      <label>
        "Minutes to travel"
        <input
          inputmode="numeric"
          placeholder="{document.village.minutes_by_length(route)}, for {document.village.km_of(route).to_fixed(1)} km"
          value={route.minutes}
          on.change={change_route(id, it => it.minutes = value)}
        />
      </label>
    </div>
    if results.shown.network.closing_of(id) is some(closes) {
      <p id="closing" class="alert warning">
        "It closes at {time_of_day(closes)}, and stays closed for the rest of the drill."
      </p>
    } else {
      <p id="closing" class="alert success">"It stays open for the whole drill."</p>
    }
    <p id="wind" class="muted">
      "Its strongest wind at {time_of_day(playback.minute)} is {wind} km/h."
    </p>
    <RemoveButton label="Remove this {route.kind.name}"/>
  </Panel>
}
