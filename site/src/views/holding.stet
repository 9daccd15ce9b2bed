// Who holds the drag. Whoever began it is the only one who can move it or end it.
import ../rules/panel { Spot }
import ../workbench
import ./aiming { Press }

pub type Holder = nobody | keys | pointer(Press)

// The workbench may drop a drag by itself, so this counts only while there is one.
var began_by: Holder = :nobody

pub live holder: Holder = if workbench.is_dragging { @began_by } else { :nobody }

// It does nothing if there's a drag already.
pub fn begin_drag(by: Holder, spot: Spot) {
  if @holder is not :nobody { return }
  @began_by = by
  workbench.begin_drag(spot)
}
