// The storm that's being shown, with a ring for each wind at which some route closes.
import ../drawing/clouds
import ../rules/storm { Wind }
import ../state/document
import ../state/playback
import ../state/results

pub live shape = results.shown.weather.shape_at(playback.minute)

live broad_bands = clouds.bands(5, 100.0, 0.16)
live fine_bands = clouds.bands(11, 88.0, 0.035)
live limits = Set.of(document.village.routes.map(route => route.limit))

pub view Typhoon() {
  <defs>
    <radialGradient id="gloom" gradientUnits="userSpaceOnUse" cx="0" cy="0" r="100">
      <stop offset="0" stop-color="#1b1446" stop-opacity="0.85"/>
      <stop offset="0.55" stop-color="#2a2563" stop-opacity="0.5"/>
      <stop offset="1" stop-color="#2a2563" stop-opacity="0"/>
    </radialGradient>
    <radialGradient id="cloud" gradientUnits="userSpaceOnUse" cx="0" cy="0" r="100">
      <stop offset="0.04" stop-color="white" stop-opacity="0.85"/>
      <stop offset="0.35" stop-color="white" stop-opacity="0.34"/>
      <stop offset="1" stop-color="white" stop-opacity="0.04"/>
    </radialGradient>
  </defs>
  <g
    id="typhoon"
    transform="translate({@shape.eye.x} {@shape.eye.y}) scale({@shape.radius / 100.0})"
  >
    <circle r="100" fill="url(#gloom)"/>
    <path d={@broad_bands} fill="url(#cloud)" transform="rotate({playback.minute * -2})"/>
    <path d={@fine_bands} fill="url(#cloud)" transform="rotate({playback.minute * -3})"/>
  </g>
  for limit in @limits { <WindRing limit={limit}/> }
}

view WindRing(limit: Wind) {
  reach = @shape.reach_of(limit) else return

  <g class="ring" data-wind={limit}>
    <circle cx={@shape.eye.x} cy={@shape.eye.y} r={reach}/>
    if reach > 50.0 {
      label = @shape.toward_middle(reach, turn: 100.0)
      <text x={label.x} y={label.y} dy="4">"{limit} km/h"</text>
    }
  </g>
}
