// Asks what to do with work that a new design would replace.
import widgets/dialog
import ../replacing { Source }

pub view ReplaceDialog(source: Source) {
  <dialog.AlertDialog
    aria-label="Replace this design?"
    class="replacing"
    on.close={replacing.reply(:cancel)}
  >
    <h2>"Replace this design with {source.label}?"</h2>
    <p>"The page keeps one design, so save this one as a file if you want to come back to it."</p>
    <footer>
      <button autofocus on.click={replacing.reply(:cancel)}>"Cancel"</button>
      <button on.click={replacing.reply(:replace)}>"Replace"</button>
      <button class="primary" on.click={replacing.reply(:save_and_replace)}>
        "Save and replace"
      </button>
    </footer>
  </dialog.AlertDialog>
}
