import extra/zoomable { Zoomable }
import ../rules/geometry { map_height, map_width }
import ../state/document
import ../state/results
import ./land { Land }
import ./places { Places }
import ./routes { Routes }
import ./storm_handles { StormHandles, StormPath }
import ./typhoon { Typhoon }
import ./vehicles { Vehicles }

pub view VillageMap() {
  is_as_drawn = results.trial == :as_drawn

  <section class="sea" aria-label="Map">
    <Zoomable label="Map of the village" fills most={4.0}>
      <svg id="map" viewBox="0 0 {map_width} {map_height}">
        <rect id="map-bounds" width={map_width} height={map_height} fill="none"/>
        <Land/>
        <Typhoon/>
        <Routes/>
        if is_as_drawn { <StormPath/> }
        <Places/>
        <Vehicles/>
        if is_as_drawn { <StormHandles/> }
      </svg>
    </Zoomable>
    if not is_as_drawn {
      <p class="banner">
        <span>"What if: {results.trial.label(document.current.worse).lower_ascii()}"</span>
        <button class="small" on.click={results.show(:as_drawn)}>"Show it as drawn"</button>
      </p>
    }
  </section>
}
