// Square Kufic mostly keeps to a lattice: every second cell of every second row is ink. Each block
// then has one of those nodes in it, so a design that inks them all can't have an empty pocket.
import ./panel { Panel, Spot }

// A lattice is known by its node that's nearest to the top left corner.
pub data Lattice { x: Int, y: Int }

pub const all: List<Lattice> = [
  Lattice { x: 0, y: 0 },
  Lattice { x: 1, y: 1 },
  Lattice { x: 1, y: 0 },
  Lattice { x: 0, y: 1 },
]

pub fn Lattice.has(self, spot: Spot) -> Bool {
  spot.x.floor_mod(2) == @x and spot.y.floor_mod(2) == @y
}

// The lattice that has the most ink on its nodes.
pub fn Lattice.of(panel: Panel) -> Lattice {
  ink = panel.ink()
  all.sorted_by(lattice => -ink.count(spot => lattice.has(spot)))[0]
}
