// The suggestions on offer for the open design, and which of them the student has picked.
import ./arranging
import ./rules/brush
import ./rules/plans { Plan }
import ./rules/review
import ./rules/search { Extension, Style }
import ./workbench

var declined: List<Extension> = []

pub var round: u32 = 0
pub var style = Style.long_lines
pub var is_shown = true

// These follow the settled design, so nothing is searched for in the middle of a drag.
pub live offers = Style.all.map(it => Plan.of(workbench.settled, it, @round))
pub live extensions = @offers[Int(@style)].extensions
pub live picked = @extensions.filter(extension => not @declined.has(extension))
pub live outcome = plans.accept(workbench.settled, @picked)
pub live pockets_left = review.pocket_blocks(@outcome.panel)

pub fn choose(chosen: Style) {
  workbench.drop_drag_and_spotlight()
  @style = chosen
  @is_shown = true
}

pub fn show(is_wanted: Bool) { @is_shown = is_wanted }

pub fn try_others() {
  workbench.drop_drag_and_spotlight()
  @round += 1
  @declined = []
  @is_shown = true
}

pub fn pick(extension: Extension, is_wanted: Bool) {
  @declined.retain(other => other != extension)
  if not is_wanted { @declined.push(extension) }
}

pub fn accept() {
  if arranging.is_floating { return }
  workbench.change_to(@outcome)
  @declined = []
}

pub fn let_all_stretch() {
  var next = copy workbench.settled
  brush.let_all_stretch(edit next)
  workbench.change_to(next)
}
