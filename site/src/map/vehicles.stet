import icons { Icon }
import ../rules/geometry { Point }
import ../rules/journey
import ../rules/village { Vehicle }
import ../state/document
import ../state/playback
import ../state/results

pub fn icon_of(vehicle: Vehicle) -> icons.Drawing {
  if vehicle.is_boat { icons.sailboat } else { icons.truck }
}

// Vehicles that are at the same place stand side by side above it, clear of its marker.
fn parking_offset(vehicle: Vehicle, at: Point) -> Point {
  stops = document.village.places.filter(it => it.role is not :junction)
  nearest = stops.map(it => it.spot.point().distance_to(at)).min() else 0.0
  closeness = max(1.0 - nearest / 45.0, 0.0)
  Point { x: F64(Int(vehicle) - 1) * 50.0 * closeness, y: -38.0 * closeness }
}

pub view Vehicles() {
  for vehicle in Vehicle.all { <VehicleMarker vehicle={vehicle}/> }
}

view VehicleMarker(vehicle: Vehicle) {
  live journeys = results.shown.rehearsal.journeys.filter(it => it.trip.vehicle == vehicle)
  live is_stuck = @journeys.any(it => it.outcome is :caught(_) and it.ends <= playback.minute)

  at = journey.position(document.village, vehicle, @journeys, playback.minute) else return
  offset = parking_offset(vehicle, at)
  aboard = results.roll_now.people_aboard(vehicle)

  <g
    class="vehicle {vehicle.name}"
    class.stuck={@is_stuck}
    class.gliding={playback.is_playing}
    style.translate="{at.x + offset.x}px {at.y + offset.y}px"
    role="img"
    aria-label="{vehicle.label}, {aboard} aboard{if @is_stuck { ", stuck" } else { "" }}"
  >
    <rect x="-24" y="-14" width="48" height="28" rx="14"/>
    <Icon
      name={if @is_stuck { icons.triangle_alert } else { icon_of(vehicle) }}
      x="-18"
      y="-9"
      width="18"
      height="18"
    />
    <text x="10" y="5">{aboard}</text>
  </g>
}
