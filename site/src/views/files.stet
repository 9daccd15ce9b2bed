// Keeps a design in a file, so that it can be handed in or opened on another machine.
import browser
import icons { Icon }
import json
import uploads
import widgets/toasts
import ../rules/design { Design }
import ../workbench

pub view FileButtons() {
  <uploads.FileButton
    class="ghost icon"
    aria-label="Open a file"
    data-tip="Open a file"
    accept=".json"
    multiple={false}
    on.files={for file in value { open(file) }}
  >
    <Icon name={icons.folder_open}/>
  </uploads.FileButton>
  <button
    class="ghost icon"
    aria-label="Save as a file"
    data-tip="Save as a file"
    on.click={save()}
  >
    <Icon name={icons.save}/>
  </button>
}

fn save() {
  Files.download(File([json.encode(workbench.settled)], "square-kufic.json"))
}

action open(file: File) {
  queue if running

  text = await Files.read_text(file) else ""
  if json.try_decode<Design>(text) is some(opened) {
    workbench.change_to(opened)
  } else {
    toasts.show("That file isn't a design from this workbench.", kind: :error)
  }
}
