// A loop is a patch of gaps, connected by sides or corners, that doesn't reach the panel's
// outermost rows or columns. It's bare if none of its gaps is protected, and is then taken for a
// slip.
import ./panel { Cell, Panel, Spot }

// The spot is in a bare loop.
pub spec fn is_shut_in(panel: Panel, spot: Spot) -> Bool {
  any gaps: Gaps { gaps.spots.has(spot) and are_shut_in(panel, gaps.spots) }
}

spec data Gaps { spots: [Spot] }

// These gaps are unprotected and clear of the edge, and all else that touches them is ink.
spec fn are_shut_in(panel: Panel, gaps: [Spot]) -> Bool {
  every gap in gaps {
    1 <= gap.x <= panel.width - 2
      and 1 <= gap.y <= panel.height - 2
      and panel.at(gap) == Cell {}
      and every other: Spot {
        if -1 <= other.x - gap.x <= 1 and -1 <= other.y - gap.y <= 1 {
          panel.is_ink(other) or gaps.has(other)
        }
      }
  }
}
