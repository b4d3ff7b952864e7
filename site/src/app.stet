import widgets/tooltips { Tooltips }
import ./header { Header }
import ./map/map { VillageMap }
import ./timeline/timeline { Timeline }

view Page() {
  <main class="editor">
    <Header/>
    <VillageMap/>
    <Timeline/>
    <Tooltips/>
  </main>
}
