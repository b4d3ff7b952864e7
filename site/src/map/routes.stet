import ../rules/village { Route }
import ../state/document

pub view Routes() {
  for route in document.village.routes { <RouteLine route={route}/> }
}

view RouteLine(route: Route) {
  line = document.village.line_of(route)
  path = "M{line.from.x},{line.from.y} L{line.to.x},{line.to.y}"

  <g class="route {route.kind.name}" aria-label={document.village.name_of(route)}>
    <path class="casing" d={path}/>
    <path class="surface" d={path}/>
  </g>
}
