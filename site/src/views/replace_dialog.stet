// Asks what to do with work that a new design would replace.
import widgets/dialog
import ../replacing { Answer, Source }

pub view ReplaceDialog(source: Source) {
  <dialog.AlertDialog
    aria-label="Replace this design?"
    class="replacing"
    on.close={replacing.reply(:cancel)}
  >
    <h2>"Replace this design with {source.label}?"</h2>
    <p>"The page keeps one design, and this one has work that isn't saved as a file."</p>
    <footer>
      <Choice answer={:cancel} autofocus>"Cancel"</Choice>
      <Choice answer={:replace}>"Replace"</Choice>
      <Choice answer={:save_and_replace} class="primary">"Save and replace"</Choice>
    </footer>
  </dialog.AlertDialog>
}

// The second half of a double click would answer a question that nobody has read.
view Choice(answer: Answer, children: view(), ...button) {
  <button on.click={if event.click_count <= 1 { replacing.reply(answer) }} ...>
    children()
  </button>
}
