import ./map/map { VillageMap }
import ./timeline/timeline { Timeline }

view Page() {
  <main class="editor">
    <header><h1>"Typhoon Drill Timeline"</h1></header>
    <VillageMap/>
    <Timeline/>
  </main>
}
