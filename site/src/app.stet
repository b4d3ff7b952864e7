import browser
import widgets/dialog { ConfirmDialog }
import widgets/toasts { ToastList }
import widgets/tooltips { Tooltips }
import ./header { Header }
import ./inspector/inspector { Inspector }
import ./map/map { VillageMap }
import ./report/report { Report }
import ./report/trials { Trials }
import ./state/attention
import ./state/commands
import ./state/document
import ./state/files
import ./state/selection
import ./timeline/timeline { Timeline }

view Page() {
  <main class="editor" on.keydown={commands.press(event)}>
    <Header/>
    <VillageMap/>
    <Timeline/>
    <aside on.mount={attention.watch(element, :side_panel)}>
      <StorageTrouble/>
      <Trials/>
      if selection.subject is some(subject) {
        <Inspector key={subject} subject={subject}/>
      } else {
        <Report/>
      }
    </aside>
    <Tooltips/>
    <ToastList/>
    <ConfirmDialog/>
  </main>
}

view StorageTrouble() {
  if document.has_save_failed {
    <p class="alert danger" role="alert">
      "This browser couldn't save the drill. Save it to a file before you leave."
    </p>
  } else if document.is_unreadable {
    <div class="alert warning" role="alert">
      <div>
        <p>"The drill that was saved here couldn't be read, so this is the example."</p>
        <button class="small" on.click={files.download_damaged()}>
          "Save the damaged drill to a file"
        </button>
      </div>
    </div>
  }
}
