// The cell that the student is at, by the pointer or the keys.
import ../rules/bounds { Bounds }
import ../rules/panel { Spot }
import ./scene

pub helper grid_cursor() {
  // This may be beyond an edge, where the pointer has gone or the panel has shrunk.
  var aim = Spot { x: 0, y: 0 }

  pub live spot = nearest_cell(@aim)

  // What the keys keep in view.
  pub live sight = scene.floating?.bounds() else Bounds.between(@spot, @spot)

  pub fn aim_at(target: Spot) { @aim = target }
}

pub fn nearest_cell(spot: Spot) -> Spot {
  Spot { x: spot.x.clamp(0, scene.panel.width - 1), y: spot.y.clamp(0, scene.panel.height - 1) }
}
