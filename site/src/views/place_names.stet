// Says where a cell is, by its row and column.
import ../rules/bounds { Bounds }
import ../rules/panel { Panel, Spot }

pub fn of(panel: Panel, spot: Spot) -> Text { within(Bounds.of(panel), spot) }

// Rows are counted from the bottom, in the order that their bricks are laid.
pub fn within(box: Bounds, spot: Spot) -> Text {
  "row {box.bottom - spot.y + 1}, column {spot.x - box.left + 1}"
}
