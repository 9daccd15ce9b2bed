// Turns the word four times around a center that the student can move.
import icons { Icon }
import widgets/dialog
import ../rules/design { Design }
import ../rules/panel { Direction, Panel, max_side }
import ../rules/plans { Plan }
import ../rules/review { Review }
import ../rules/turning { Center }
import ../suggesting
import ../workbench
import ./picture { Picture }

pub view TurnDialog(on.close) {
  var moved: Center? = none
  live word = workbench.settled.trimmed().panel
  live snug = turning.snug_center(@word)
  live center = if turned_around(@word, @moved) is none { @snug } else { @moved }
  live whole = turned_around(@word, @center)

  <dialog.Dialog aria-label="Turn four times" class="turning" on.close={on.close()}>
    <h2>"Turn four times"</h2>
    if @whole is some(whole) and @center is some(center) {
      <Preview design={whole}/>
      <div class="row" role="group" aria-label="Move the center">
        "Move the center"
        for direction in Direction.all {
          next = nudged(center, direction)
          <button
            class="icon"
            aria-label="Center {direction.name}"
            disabled={turned_around(@word, next) is none}
            on.click={@moved = next}
          >
            <Icon name={arrow(direction)}/>
          </button>
        }

        <button class="ghost" disabled={@center == @snug} on.click={@moved = none}>
          "Snug fit"
        </button>
      </div>
    } else {
      <p>
        "Four copies of this word need more than the largest panel, which is {max_side} cells wide. Try a shorter one."
      </p>
    }

    <footer>
      <button on.click={on.close()}>"Cancel"</button>
      <button
        class="primary"
        disabled={@whole is none}
        autofocus
        on.click={
          workbench.change_to(@whole else return)
          on.close()
        }
      >
        "Turn it"
      </button>
    </footer>
  </dialog.Dialog>
}

view Preview(design: Design) {
  live side = design.panel.width
  live plan = Plan.of(design, suggesting.style, suggesting.round)
  live findings = Review.of(design.panel)

  <Picture
    panel={design.panel}
    added={plans.cells(@plan.extensions)}
    role="img"
    aria-label="The word, turned four times"
  >
    <circle class="pivot" cx={F64(@side) / 2.0} cy={F64(@side) / 2.0} r="0.35"/>
  </Picture>
  <p role="status">
    "{@side} × {@side} cells. "
    if @findings.has_joins() {
      "It has accidental joins."
    } else if @plan.pockets_left > 0 {
      "Suggestions would leave some of it empty."
    } else if not @plan.extensions.is_empty() {
      "Suggestions, in turquoise, can fill all of it"
      if @findings.reserved.is_empty() { "." } else { " that isn't reserved." }
    }
  </p>
}

fn turned_around(word: Panel, center: Center?) -> Design? { Design.around(word, try center) }

// A move of two cells keeps all four copies on one lattice.
fn nudged(center: Center, direction: Direction) -> Center {
  Center { x: center.x + 2 * direction.dx, y: center.y + 2 * direction.dy }
}

fn arrow(direction: Direction) -> icons.Drawing {
  match direction {
    :up => icons.arrow_up
    :right => icons.arrow_right
    :down => icons.arrow_down
    :left => icons.arrow_left
  }
}
