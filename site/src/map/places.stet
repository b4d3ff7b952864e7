import icons { Icon }
import ../rules/village { Place }
import ../state/document

pub view Places() {
  for place in document.village.places { <PlaceMarker place={place}/> }
}

view PlaceMarker(place: Place) {
  <g class="place" transform="translate({place.spot.x} {place.spot.y})" aria-label={place.name}>
    match place.role {
      :neighborhood(_) => {
        <circle class="neighborhood" r="19"/>
        <Icon name={icons.house} x="-11" y="-11" width="22" height="22"/>
      }
      :shelter(_) => {
        <rect class="shelter" x="-20" y="-20" width="40" height="40" rx="10"/>
        <Icon name={icons.shield_plus} x="-12" y="-12" width="24" height="24"/>
      }
      :junction => <circle class="junction" r="8"/>
    }
    <text
      class="name"
      class.minor={place.role is :junction}
      y={if place.role is :junction { 26 } else { 39 }}
    >
      {place.name}
    </text>
  </g>
}
