// The bar along the top, with the commands that act on the whole record.
import icons { Icon }
import uploads
import widgets/menus { Menu, MenuItem }
import ../desk
import ../files
import ./rename_dialog
import ./route_dialog

pub view TopBar() {
  <header class="top-bar screen-only">
    <span class="brand"><Icon name={icons.test_tubes}/>"Specimen Custody Form"</span>
    <button
      class="ghost icon"
      aria-label="Undo"
      data-tip="Undo"
      disabled={not desk.can_undo}
      on.click={desk.step_back()}
    >
      <Icon name={icons.undo_2}/>
    </button>
    <button
      class="ghost icon"
      aria-label="Redo"
      data-tip="Redo"
      disabled={not desk.can_redo}
      on.click={desk.step_forward()}
    >
      <Icon name={icons.redo_2}/>
    </button>
    <uploads.FileButton
      class="ghost icon"
      aria-label="Open a saved copy"
      data-tip="Open a saved copy"
      accept=".json"
      multiple={false}
      on.files={for file in value { files.open_copy(file) }}
    >
      <Icon name={icons.folder_open}/>
    </uploads.FileButton>
    <Menu class="ghost">
      view label() { "Record" <Icon name={icons.chevron_down}/> }
      <MenuItem on.click={route_dialog.start_record()}>
        <Icon name={icons.file_plus}/>"New record"
      </MenuItem>
      <MenuItem disabled={not rename_dialog.has_containers} on.click={rename_dialog.open()}>
        <Icon name={icons.tag}/>"Rename a bag or cooler"
      </MenuItem>
      <MenuItem on.click={files.save_copy()}><Icon name={icons.download}/>"Save a copy"</MenuItem>
      <MenuItem on.click={files.open_example()}>
        <Icon name={icons.lightbulb}/>"Show the example"
      </MenuItem>
    </Menu>
  </header>
}
