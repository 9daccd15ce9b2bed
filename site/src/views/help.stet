import widgets/dialog
import widgets/shortcuts
import ../commands
import ../workbench

// Says what the first design is, or why it's there, for as long as it's untouched.
pub view Welcome() {
  if workbench.is_unreadable {
    <p class="welcome" role="alert">
      "The design that was kept in this browser couldn't be read. If you saved it as a file, open that."
    </p>
  } else if workbench.is_first_design {
    <p class="welcome">
      "This is "
      <b lang="ar">"سمرقند"</b>
      ", Samarkand. In square Kufic, every stroke and gap is one cell wide. "
      "Stretch its letters into the empty space, turn it four times, or paint a word of your own."
    </p>
  }
}

pub view Help() {
  <dialog.Dialog aria-label="How it works" class="help" on.close={commands.show_help(false)}>
    <h2 tabindex="-1" autofocus>"How it works"</h2>
    <ol>
      <li>
        <b>"Paint a word, "</b> "or type one. Keep its strokes one cell wide and one cell apart."
      </li>
      <li>
        <b>"Protect "</b>
        "the teeth, loops and dots that make each letter recognizable. Reserve any pocket that you mean to leave empty."
      </li>
      <li>
        <b>"Let strokes stretch, "</b>
        "and accept the extensions that you like. They never change a protected cell, join two strokes or close a loop."
      </li>
      <li>
        <b>"Arrange a phrase. "</b>
        "Pick strokes or add a typed word, move or rotate the piece, and put it down."
      </li>
      <li>
        <b>"Turn it four times "</b> "for a square panel. Lettering is turned, and never mirrored."
      </li>
      <li>
        <b>"Print the chart. "</b>
        "A design passes when no two-by-two block is all ink or all gap, and nothing is joined by accident."
      </li>
    </ol>
    <h3>"Keys"</h3>
    <p>"On the grid, the arrows move, Space uses the tool, and Shift with an arrow drags it."</p>
    <p>
      "While there's a piece, the arrows move it, Enter puts it down and Delete removes it. To pick more, move the cursor with Ctrl or Alt and an arrow."
    </p>
    <shortcuts.Sheet commands={commands.all}/>
    <footer><button on.click={commands.show_help(false)}>"Close"</button></footer>
  </dialog.Dialog>
}
