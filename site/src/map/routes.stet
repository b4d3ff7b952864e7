import ../rules/clock
import ../rules/village { Route }
import ../state/document
import ../state/playback
import ../state/results
import ../state/selection { Subject }
import ./lanes

// A route is marked for this many minutes before it closes.
const warning_minutes = 30

type Condition = open | closing | closed

fn condition_of(route: Route) -> Condition {
  network = results.shown.network
  if network.is_closed(route.id, playback.minute) { return :closed }
  if network.is_closed(route.id, playback.minute + warning_minutes) { :closing } else { :open }
}

live traced = routes_of(selection.subject)

// The routes to pick out: those of a place's last departure, or those that a trip uses.
fn routes_of(subject: Subject?) -> List<Int> {
  match subject {
    some(:route(id)) => [id]
    some(:place(id)) if results.shown.departure_of(id)?.timing is some(:by(found)) =>
      found.legs().flat_map(it => it.way).map(it => it.route)
    some(:trip(id)) if results.shown.rehearsal.journey_of(id) is some(made) => {
      (made.fetching + made.carrying).map(it => it.link.route)
    }
    else => []
  }
}

pub view Routes() {
  for route in document.village.routes { <RouteLine route={route}/> }
}

view RouteLine(route: Route) {
  live condition = condition_of(route)

  lane = lanes.lane_of(document.village, route)
  path = "M{lane.line.from.x},{lane.line.from.y} L{lane.line.to.x},{lane.line.to.y}"

  <g
    class="route {route.kind.name} {@condition.name}"
    class.traced={@traced.has(route.id)}
    role="button"
    tabindex="0"
    aria-label={document.village.name_of(route)}
    on.pointerdown={event.stop_propagation()}
    on.click={selection.select(:route(route.id))}
    on.keydown.enter={selection.select(:route(route.id))}
  >
    <path class="halo" d={path}/>
    <path class="casing" d={path}/>
    <path class="surface" d={path}/>
    if @condition != :open and results.shown.network.closing_of(route.id) is some(closes) {
      news = "{if @condition == :closed { "Closed" } else { "Closes" }} {clock.time_of_day(closes)}"
      width = if lane.is_shared { lanes.sign_width } else { 92.0 }
      <g class="sign" transform="translate({lane.sign.x} {lane.sign.y})">
        <rect x={-width / 2.0} y="-11" width={width} height="22" rx="5"/>
        <text y="4.5">
          if lane.is_shared { "{route.kind.label} {news.lower_ascii()}" } else { {news} }
        </text>
      </g>
    }
  </g>
}
