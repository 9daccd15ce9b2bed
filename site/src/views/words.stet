import ../rules/panel { Panel, Spot }

// Rows are counted from the bottom, in the order that their bricks are laid.
pub fn place(panel: Panel, spot: Spot) -> Text {
  "row {panel.height - spot.y}, column {spot.x + 1}"
}
