import widgets/toasts { ToastList }
import widgets/tooltips { Tooltips }
import ./header { Header }
import ./inspector/inspector { Inspector }
import ./map/map { VillageMap }
import ./report/report { Report }
import ./report/trials { Trials }
import ./state/gestures
import ./state/selection
import ./timeline/timeline { Timeline }

view Page() {
  <main class="editor" on.keydown.escape={gestures.cancel()}>
    <Header/>
    <VillageMap/>
    <Timeline/>
    <aside>
      <Trials/>
      if selection.subject is some(subject) {
        <Inspector key={subject} subject={subject}/>
      } else {
        <Report/>
      }
    </aside>
    <Tooltips/>
    <ToastList/>
  </main>
}
