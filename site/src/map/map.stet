import browser
import extra/zoomable { Zoomable }
import ../rules/geometry { map_height, map_width, units_per_km }
import ../state/attention
import ../state/document
import ../state/gestures { on_map }
import ../state/results
import ../state/sketching
import ./land { Land }
import ./places { Places }
import ./routes { Routes }
import ./storm_handles { StormHandles, StormPath }
import ./toolbar { Toolbar }
import ./typhoon { Typhoon }
import ./vehicles { Vehicles }

pub view VillageMap() {
  <section class="map" aria-label="Map" on.mount={attention.watch(element, :map)}>
    <Toolbar/>
    <div class="sea">
      <Zoomable label="Map of the village" fills most={4.0}><Picture/></Zoomable>
      <Banner/>
    </div>
  </section>
}

view Picture() {
  is_sketching = sketching.tool != :select
  has_handles = results.trial == :as_drawn and not is_sketching

  <svg
    id="map"
    viewBox="0 0 {map_width} {map_height}"
    class.sketching={is_sketching}
    on.pointermove={sketching.point_at(on_map(event.client_x, event.client_y))}
  >
    <g
      role="presentation"
      on.click={
        if on_map(event.client_x, event.client_y) is some(point) { sketching.use_at(point) }
      }
    >
      <rect id="map-bounds" width={map_width} height={map_height}/>
      <Land/>
    </g>
    <Typhoon/>
    <ScaleBar/>
    <Routes/>
    if sketching.start is some(from) {
      to = sketching.pointer else from.spot.point()
      <line class="pending" x1={from.spot.x} y1={from.spot.y} x2={to.x} y2={to.y}/>
    }
    if has_handles { <StormPath/> }
    <Places/>
    <Vehicles/>
    if has_handles { <StormHandles/> }
  </svg>
}

view ScaleBar() {
  <g class="scale" transform="translate(16 {map_height - 10})">
    <path d="M0,-6 V0 H{2 * units_per_km} V-6"/>
    <text x={units_per_km} y="-7">"2 km"</text>
  </g>
}

// Says what a click on the map will do, or else that the storm isn't the one that was drawn.
view Banner() {
  if sketching.hint is some(hint) {
    <p class="banner" role="status">
      <span>{hint}</span>
      if sketching.tool.route is none or sketching.start is not none {
        <button class="small for-keys" on.click={sketching.use_at_free_spot()}>
          if sketching.tool.route is none { "Add it in a free spot" } else { "Add a bend" }
        </button>
      }
      <button class="small" on.click={sketching.choose(:select)}>"Stop drawing"</button>
    </p>
  } else if results.trial != :as_drawn {
    <p class="banner">
      <span>"What if: {results.trial.label(document.current.worse).lower_ascii()}"</span>
      <button class="small" on.click={results.show(:as_drawn)}>"Show it as drawn"</button>
    </p>
  }
}
