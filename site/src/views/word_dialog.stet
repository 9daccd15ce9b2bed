// Starts a design from a typed word, or adds one to it, for the student to go on with by hand.
import icons { Icon }
import widgets/dialog
import ../replacing
import ../rules/alphabet { Letter }
import ../rules/design { Design }
import ../rules/lettering { Refusal }
import ../rules/panel { Panel, Side, max_side, min_side }
import ../stage
import ../workbench
import ./picture { Picture }

table Sample | word: Str | meaning: Str {
  peace      | "سلام"    | "Peace"
  light      | "نور"     | "Light"
  knowledge  | "علم"     | "Knowledge"
  wisdom     | "حكمة"    | "Wisdom"
  patience   | "صبر"     | "Patience"
  life       | "حياة"    | "Life"
  bukhara    | "بخارا"   | "Bukhara"
  samarkand  | "سمرقند"  | "Samarkand"
}

type Setting = set(Panel) | refused(why: Text)

pub view WordDialog(on.close) {
  var text: Text = Sample.peace.word
  var has_dots = true
  var widest: Side? = max_side
  live setting = try_setting(@text, @has_dots, @widest)

  action start() {
    skip if running

    :set(panel) = @setting else return
    if not await replacing.replace_with(Design(panel), :word) { return }
    stage.open(:draw)
    await on.close()
  }

  fn add() {
    :set(panel) = @setting else return
    stage.open(:draw)
    workbench.add_word(panel)
    on.close()
    focus_grid()
  }

  <dialog.Dialog aria-label="Start from a word" class="wording" on.close={on.close()}>
    <form on.submit={start()}>
      <h2>"Start from a word"</h2>
      <div class="samples" role="group" aria-label="Words to try">
        for sample in Sample.all {
          <button
            type="button"
            class="small"
            aria-pressed={@text == sample.word}
            on.click={@text = sample.word}
          >
            {sample.meaning}
          </button>
        }
      </div>
      <label>
        "Word in Arabic"
        <input dir="rtl" lang="ar" autocomplete="off" autofocus value={edit @text}/>
      </label>
      <Keys text={edit @text}/>
      <div class="proof" role="status">
        match @setting {
          :set(panel) => <Picture panel={panel} role="img" aria-label="The word in square Kufic"/>
          :refused(why) => <p>{why}</p>
        }
      </div>
      <div class="row options">
        <label><input type="checkbox" checked={edit @has_dots}/>"Draw the dots"</label>
        <label class="widest">
          "Widest line"
          <input type="number" min={min_side} max={max_side} value={edit @widest}/>
        </label>
      </div>
      <footer>
        <button type="button" on.click={on.close()}>"Cancel"</button>
        <button type="button" disabled={@setting is not :set(_)} on.click={add()}>
          "Add to design"
        </button>
        <button class="primary" disabled={@setting is not :set(_)}>"Start"</button>
      </footer>
    </form>
  </dialog.Dialog>
}

// The dialog gives the focus back to its button as it closes, so this waits for that.
action focus_grid() {
  restart if running

  await next_draw()
  Window.focus("board")
}

// For those who have no Arabic keyboard.
view Keys(edit text: Text) {
  <div class="letter-keys" dir="rtl" role="group" aria-label="Letters">
    for letter in Letter.all {
      <button
        type="button"
        lang="ar"
        data-tip={letter.name.replace("_", " ")}
        on.click={@text.add(letter.written())}
      >
        {letter.written()}
      </button>
    }

    <button type="button" aria-label="Delete the last letter" on.click={_ = @text.pop()}>
      <Icon name={icons.delete}/>
    </button>
  </div>
}

fn try_setting(text: Str, has_dots: Bool, widest: Side?) -> Setting {
  width = widest else return :refused("The widest line can be {min_side} to {max_side} cells.")
  :set(lettering.set(text, has_dots, width) catch why { return :refused(explain(why, width)) })
}

fn explain(why: Refusal, widest: Side) -> Text {
  match why {
    :no_letters => "Type a word, or pick its letters above."
    :too_wide(word, width) =>
      "The word “{word}” is {width} cells wide, and the widest line is {widest}."
    :too_high(height) => "These lines are {height} cells high, and the highest panel is {max_side}."
    :unknown(char) => "There's no shape for “{char}”. Use the letters above."
  }
}
