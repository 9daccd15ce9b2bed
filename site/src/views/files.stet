// Keeps a design in a file, so that it can be handed in or opened on another machine.
import icons { Icon }
import json
import uploads
import widgets/toasts
import ../replacing
import ../rules/design { Design }

pub view FileButtons() {
  <uploads.FileButton
    class="ghost icon"
    aria-label="Open a file"
    data-tip="Open a file"
    accept=".json"
    multiple={false}
    on.files={for file in value { open(file) }}
  >
    <Icon name={icons.folder_open}/>
  </uploads.FileButton>
  <button
    class="ghost icon"
    aria-label="Save as a file"
    data-tip="Save as a file"
    on.click={replacing.save()}
  >
    <Icon name={icons.save}/>
  </button>
}

action open(file: File) {
  queue if running

  text = await Files.read_text(file) else ""
  if json.try_decode<Design>(text) is some(opened) {
    _ = await replacing.replace_with(opened, :file)
  } else {
    toasts.show("That file isn't a design from this workbench.", kind: :error)
  }
}
