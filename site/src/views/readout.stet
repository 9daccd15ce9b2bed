// The line under the grid, which says where the cursor or the piece is.
import ../rules/panel { Cell, Spot }
import ./cursor { grid_cursor }
import ./place_names
import ./scene

pub view Readout(cursor: grid_cursor) {
  <p class="readout" role="status">
    if scene.floating is none {
      "At {place_names.of(scene.panel, cursor.spot)}: {describe(scene.panel.at(cursor.spot))}"
    } else {
      corner = Spot { x: cursor.sight.left, y: cursor.sight.top }
      "Top left at {place_names.within(scene.grown, corner)}"
    }
  </p>
}

fn describe(cell: Cell) -> Text {
  kind = match cell.stroke?.may_stretch {
    none => "gap"
    some(false) => "fixed ink"
    some(true) => "ink that may stretch"
  }

  if cell.is_protected { "{kind}, protected" } else { kind }
}
