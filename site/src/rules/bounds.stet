// A box of cells, which may reach past the edges of a panel.
import ./panel { Panel, Spot }

// The cells on all four edges are inside it.
pub data Bounds { left: Int, top: Int, right: Int, bottom: Int }

pub fn Bounds.of(panel: Panel) -> Bounds {
  Bounds { left: 0, top: 0, right: panel.width - 1, bottom: panel.height - 1 }
}

// It's none if there are no spots.
pub fn Bounds.around(spots: [Spot]) -> Bounds? {
  claim (result is none) == spots.is_empty()
  claim if result is some(box) {
    (every spot in spots { box.has(spot) })
      and (any spot in spots { spot.x == box.left })
      and (any spot in spots { spot.y == box.top })
      and (any spot in spots { spot.x == box.right })
      and (any spot in spots { spot.y == box.bottom })
  }

  (xs, ys) = (spots.map(spot => spot.x), spots.map(spot => spot.y))
  Bounds { left: try xs.min(), top: try ys.min(), right: try xs.max(), bottom: try ys.max() }
}

pub fn Bounds.between(a: Spot, b: Spot) -> Bounds {
  Bounds { left: min(a.x, b.x), top: min(a.y, b.y), right: max(a.x, b.x), bottom: max(a.y, b.y) }
}

pub fn Bounds.has(self, spot: Spot) -> Bool {
  @left <= spot.x <= @right and @top <= spot.y <= @bottom
}

pub fn Bounds.width(self) -> Int { @right - @left + 1 }

pub fn Bounds.height(self) -> Int { @bottom - @top + 1 }

pub fn Bounds.widened(self, cells: Int) -> Bounds {
  Bounds { left: @left - cells, top: @top - cells, right: @right + cells, bottom: @bottom + cells }
}
