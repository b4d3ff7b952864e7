import icons { Icon }
import ../rules/village { Place }
import ../state/document
import ../state/results

pub view Places() {
  for place in document.village.places { <PlaceMarker place={place}/> }
}

view PlaceMarker(place: Place) {
  <g class="place" transform="translate({place.spot.x} {place.spot.y})" aria-label={place.name}>
    match place.role {
      :neighborhood(_) => <Neighborhood place={place}/>
      :shelter(_) => <Shelter place={place}/>
      :junction => {
        <circle class="junction" r="8"/>
        <text class="name minor" y="26">{place.name}</text>
      }
    }
  </g>
}

view Neighborhood(place: Place) {
  at_home = results.roll_now.people_at_home(place.id)

  <rect
    class="neighborhood"
    class.emptied={at_home == 0}
    x="-31"
    y="-18"
    width="62"
    height="36"
    rx="18"
  />
  <Icon name={icons.house} x="-23" y="-10" width="20" height="20"/>
  <text class="count" x="12" y="5.5">{at_home}</text>
  <text class="name" y="37">{place.name}</text>
}

view Shelter(place: Place) {
  count = "{results.roll_now.people_inside(place.id)}/{place.capacity()}"
  width = 42 + count.size * 9

  <rect class="shelter" x={-width / 2} y="-18" width={width} height="36" rx="8"/>
  <Icon name={icons.shield_plus} x={7 - width / 2} y="-10" width="20" height="20"/>
  <text class="count" x="11" y="5.5">{count}</text>
  <text class="name" y="37">{place.name}</text>
}
