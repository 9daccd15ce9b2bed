import ../rules/bounds { Bounds }
import ../rules/panel { Panel, Spot }

pub fn place(panel: Panel, spot: Spot) -> Text { place_within(Bounds.of(panel), spot) }

// Rows are counted from the bottom, in the order that their bricks are laid.
pub fn place_within(frame: Bounds, spot: Spot) -> Text {
  "row {frame.bottom - spot.y + 1}, column {spot.x - frame.left + 1}"
}
