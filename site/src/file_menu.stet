import icons { Icon }
import uploads
import widgets/menus { Popover, close_popover }
import ./state/damaged
import ./state/document
import ./state/files

pub view FileMenu() {
  <Popover class="ghost" id="file-menu" popup_label="This drill">
    view label() {
      <span class="title">{document.current.title}</span>
      <Icon name={icons.chevron_down}/>
    }
    <div class="choices">
      <label>
        "Name of the drill"

        // A click elsewhere takes this field away with no `on.change`, so each key is saved.
        <input
          value={document.current.title}
          on.input={document.change(open => open.title = copy value)}
        />
      </label>
      <button
        class="ghost"
        on.click={
          close_popover()
          files.download()
        }
      >
        <Icon name={icons.download}/>"Save to a file"
      </button>
      <DamagedDrillButton/>
      <uploads.FileButton
        class="ghost"
        accept=".json"
        multiple={false}
        on.files={
          close_popover()
          for file in value { files.open(file) }
        }
      >
        <Icon name={icons.folder_open}/>"Open a file"
      </uploads.FileButton>
      <button
        class="ghost"
        on.click={
          close_popover()
          files.start_blank()
        }
      >
        <Icon name={icons.file_plus}/>"Start a blank map"
      </button>
      <button
        class="ghost"
        on.click={
          close_popover()
          files.load_example()
        }
      >
        <Icon name={icons.map}/>"Load the example"
      </button>
    </div>
  </Popover>
}

// It looks in the browser's storage each time that the menu is opened.
view DamagedDrillButton() {
  var is_kept = damaged.newest() is not none

  if @is_kept or document.is_unreadable {
    <button
      class="ghost"
      on.click={
        close_popover()
        files.download_damaged()
      }
    >
      <Icon name={icons.file_exclamation_point}/>"Save the damaged drill to a file"
    </button>
  }
}
