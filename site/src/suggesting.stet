// The suggestions on offer for the open design, and which of them the student has picked.
import ./arranging
import ./rules/plans { Plan }
import ./rules/review
import ./rules/search { Extension, Style }
import ./workbench

var declined: List<Extension> = []

pub var round: u32 = 0
pub var style = Style.long_lines

// The switch that says "Show them on the grid".
pub var is_switched_on = true

// While a piece floats there's no offer at all, on the grid or beside it.
pub live are_on_grid = @is_switched_on and not arranging.is_floating

// These follow the settled design, so nothing is searched for in the middle of a drag.
pub live offers = Style.all.map(it => Plan.of(workbench.settled, it, @round))
pub live extensions = @offers[Int(@style)].extensions
pub live picked = @extensions.filter(extension => not @declined.has(extension))
pub live outcome = plans.accept(workbench.settled, @picked)
pub live pockets_left = review.pocket_blocks(@outcome.panel)

pub fn choose(chosen: Style) {
  workbench.drop_drag_and_spotlight()
  @style = chosen
  @is_switched_on = true
}

pub fn show(is_wanted: Bool) { @is_switched_on = is_wanted }

pub fn try_others() {
  workbench.drop_drag_and_spotlight()
  @round += 1
  @declined = []
  @is_switched_on = true
}

pub fn pick(extension: Extension, is_wanted: Bool) {
  @declined.retain(other => other != extension)
  if not is_wanted { @declined.push(extension) }
}

pub fn accept() {
  workbench.change_to(@outcome)
  @declined = []
}
