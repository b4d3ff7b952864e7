import icons { Icon }
import ./file_menu { FileMenu }
import ./report/briefing { Briefing }
import ./roll_call { RollCall }
import ./state/document
import ./state/planning

pub view Header() {
  var shows_briefing = false

  <header>
    <div class="actions">
      <h1><Icon name={icons.tornado}/>"Typhoon Drill Timeline"</h1>
      <FileMenu/>
    </div>
    <RollCall/>
    <div class="actions">
      <button
        class="ghost icon"
        aria-label="Undo"
        data-tip="Undo"
        disabled={not document.can_undo}
        on.click={document.step_back()}
      >
        <Icon name={icons.undo_2}/>
      </button>
      <button
        class="ghost icon"
        aria-label="Redo"
        data-tip="Redo"
        disabled={not document.can_redo}
        on.click={document.step_forward()}
      >
        <Icon name={icons.redo_2}/>
      </button>
      <button on.click={planning.suggest()}>
        <Icon name={icons.wand_sparkles}/>"Suggest a plan"
      </button>
      <button class="primary" on.click={@shows_briefing = true}>
        <Icon name={icons.clipboard_list}/>"Briefing"
      </button>
    </div>
  </header>
  if @shows_briefing { <Briefing on.close={@shows_briefing = false}/> }
}
