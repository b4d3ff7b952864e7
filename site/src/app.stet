import ./map/map { VillageMap }

view Page() {
  <main class="editor">
    <header><h1>"Typhoon Drill Timeline"</h1></header>
    <VillageMap/>
  </main>
}
