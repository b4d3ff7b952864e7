import icons { Icon }
import ./file_menu { FileMenu }
import ./help { Help }
import ./report/briefing { Briefing }
import ./roll_call { RollCall }
import ./state/document
import ./state/planning

pub view Header() {
  var shows_briefing = false
  var shows_help = false

  <header>
    <div class="title">
      <h1><Icon name={icons.tornado}/><span>"Typhoon Drill Timeline"</span></h1>
      <FileMenu/>
    </div>
    <RollCall/>
    <div class="actions">
      <IconButton
        label="Undo"
        icon={icons.undo_2}
        disabled={not document.can_undo}
        on.click={document.step_back()}
      />
      <IconButton
        label="Redo"
        icon={icons.redo_2}
        disabled={not document.can_redo}
        on.click={document.step_forward()}
      />
      <IconButton
        label="How it works"
        icon={icons.circle_question_mark}
        on.click={@shows_help = true}
      />
      <button on.click={planning.suggest()}>
        <Icon name={icons.wand_sparkles}/><span>"Suggest a plan"</span>
      </button>
      <button class="primary" on.click={@shows_briefing = true}>
        <Icon name={icons.clipboard_list}/><span>"Briefing"</span>
      </button>
    </div>
  </header>
  if @shows_briefing { <Briefing on.close={@shows_briefing = false}/> }
  if @shows_help { <Help on.close={@shows_help = false}/> }
}

view IconButton(label: Str, icon: icons.Drawing, ...button) {
  <button class="ghost icon" aria-label={label} data-tip={label} ...><Icon name={icon}/></button>
}
