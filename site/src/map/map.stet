import extra/zoomable { Zoomable }
import ../rules/geometry { map_height, map_width }
import ./land { Land }
import ./places { Places }
import ./routes { Routes }
import ./typhoon { Typhoon }
import ./vehicles { Vehicles }

pub view VillageMap() {
  <section class="sea" aria-label="Map">
    <Zoomable label="Map of the village" fills most={4.0}>
      <svg id="map" viewBox="0 0 {map_width} {map_height}">
        <Land/>
        <Typhoon/>
        <Routes/>
        <Places/>
        <Vehicles/>
      </svg>
    </Zoomable>
  </section>
}
