// Offers ways to stretch the strokes, or says why there are none.
import icons { Icon }
import ../arranging
import ../rules/panel { Panel, Spot }
import ../rules/plans
import ../rules/review
import ../rules/search { Extension }
import ../suggesting
import ../workbench
import ./picture { Picture }
import ./place_names
import ./spotlight_row { SpotlightRow }

pub view Suggestions() {
  live panel = workbench.settled.panel
  live ink = @panel.ink()
  live has_fixed_strokes = @ink.any(spot => is_held_back(@panel, spot))

  <section class="suggestions" aria-label="Suggestions" tabindex="-1">
    <h2>"Suggestions"</h2>
    if arranging.is_floating {
      <p class="advice">"Put the piece down to see suggestions."</p>
    } else if not suggesting.extensions.is_empty() {
      <Offers/>
      <Picks/>
    } else if @ink.is_empty() {
      <p class="advice">"Paint a word, and then choose which of its strokes may stretch."</p>
    } else if review.pocket_blocks(@panel).is_empty() {
      <p class="advice">"There's no empty space left to fill."</p>
    } else if @has_fixed_strokes {
      <p class="advice">
        "Protect what makes each letter recognizable. Then click strokes with the Stretch tool, or free them all."
      </p>
      <button on.click={workbench.let_all_stretch()}>"Let every stroke stretch"</button>
    } else {
      <p class="advice">
        "No way was found into the pockets that are left. Unprotect a cell beside one, move a stroke, or paint a dot there."
      </p>
    }
  </section>
}

// Whether letting its stroke stretch would let something grow from this cell.
fn is_held_back(panel: Panel, spot: Spot) -> Bool {
  cell = panel.at(spot)
  cell.stroke?.may_stretch == false and not cell.is_protected
}

view Offers() {
  <div class="offers" role="group" aria-label="Ways to fill">
    for plan in suggesting.offers key plan.style {
      <button
        class="plain offer"
        aria-pressed={plan.style == suggesting.style}
        on.click={suggesting.choose(plan.style)}
      >
        <Picture
          panel={workbench.settled.panel}
          added={plans.cells(plan.extensions)}
          aria-hidden="true"
        />
        {plan.style.label}
      </button>
    }
  </div>
}

view Picks() {
  live count = suggesting.picked.size
  live left = review.gathered(suggesting.pockets_left).size

  <p class="outcome">
    "Adds {plans.cells(suggesting.picked).size.with_noun("cell", "cells")}, and "
    if @left == 0 {
      "fills every pocket."
    } else {
      "leaves {@left.with_noun("pocket", "pockets")}."
    }
  </p>
  <div class="row">
    <button
      class="primary"
      disabled={@count == 0}
      data-ignore-double-press=""
      on.click={suggesting.accept()}
    >
      "Accept {@count.with_noun("extension", "extensions")}"
    </button>
    <button on.click={suggesting.try_others()}><Icon name={icons.shuffle}/>"Try others"</button>
  </div>
  <ul class="places extensions">
    for extension in suggesting.extensions key (extension.root.x, extension.root.y) {
      <Pick extension={extension}/>
    }
  </ul>
  <label>
    <input
      type="checkbox"
      role="switch"
      checked={suggesting.is_switched_on}
      on.change={suggesting.show(checked)}
    />
    "Show them on the grid"
  </label>
}

view Pick(extension: Extension) {
  <SpotlightRow cells={plans.cells([extension])}>
    <label>
      <input
        type="checkbox"
        checked={suggesting.picked.has(extension)}
        on.change={suggesting.pick(extension, checked)}
      />
      "From {place_names.of(workbench.settled.panel, extension.root)}"
    </label>
    <small>{extension.advances.size.with_noun("cell", "cells")}</small>
  </SpotlightRow>
}
