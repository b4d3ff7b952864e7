import widgets/tooltips { Tooltips }
import ./header { Header }
import ./map/map { VillageMap }
import ./report/report { Report }
import ./report/trials { Trials }
import ./timeline/timeline { Timeline }

view Page() {
  <main class="editor">
    <Header/>
    <VillageMap/>
    <Timeline/>
    <aside>
      <Trials/>
      <Report/>
    </aside>
    <Tooltips/>
  </main>
}
