// The one way in which a suggestion can change a panel: by growing strokes a cell at a time.
// Whatever picks the cells, the claims of `extended` are proved to hold.
import ./loops { Gaps }
import ./panel { Cell, Contact, Direction, Panel, Spot, Walk, leads }
import ./review

part proofs/growth

// A stroke grows only if it's allowed to stretch, and never from a protected part.
pub fn can_sprout(cell: Cell) -> Bool {
  not cell.is_protected and cell.stroke is some(stroke) and stroke.may_stretch
}

// A stroke can advance into a blank cell that has no ink beside it, ahead of it, or at either of
// its far corners. The new cell then hangs from `from` alone, as a leaf does.
pub fn can_advance(panel: Panel, from: Spot, direction: Direction) -> Bool {
  claim if result { is_leaf(panel, from, from.step(direction)) }

  if not can_sprout(panel.at(from)) { return false }
  spot = from.step(direction)
  if not panel.has(spot) or not panel.at(spot).is_blank() { return false }
  ahead = spot.step(direction)
  not panel.is_ink(ahead)
    and not has_ink_beside(panel, spot, direction)
    and not has_ink_beside(panel, ahead, direction)
}

fn has_ink_beside(panel: Panel, spot: Spot, facing: Direction) -> Bool {
  panel.is_ink(Spot { x: spot.x + facing.dy, y: spot.y + facing.dx })
    or panel.is_ink(Spot { x: spot.x - facing.dy, y: spot.y - facing.dx })
}

pub data Advance { from: Spot, direction: Direction }

pub fn Advance.to(self) -> Spot { @from.step(@direction) }

// Makes the advances in order. It's none if any of them isn't allowed.
pub fn extended(panel: Panel, advances: [Advance]) -> Panel? {
  claim if result is some(grown) { inks_just(panel, grown, advances) }
  claim if result is some(grown) { adds_no_stray_ink(panel, grown) }
  claim if result is some(grown) { is_fair(panel, grown) }
  claim if result is some(grown) { grows_where_allowed(panel, grown) }
  claim if result is some(grown) { adds_no_fault(panel, grown) }
  claim if result is some(grown) { loops.shuts_nothing_in(panel, grown) }

  var grown = copy panel
  for advance in advances {
    // Each advance adds a leaf, and the lemmas show that one more leaf breaks no promise.
    invariant is_fair(panel, grown)

    if not can_advance(grown, advance.from, advance.direction) { return none }
    spec before = grown
    grown.put(advance.to(), grown.at(advance.from))
    proof leaf_is_fair(before, grown, advance.from, advance.to())
    proof leaf_is_rooted(panel, before, grown, advance.from, advance.to())
    proof leaf_adds_no_fault(panel, before, grown, advance.from, advance.to())
    proof leaf_shuts_nothing_in(before, grown, advance.from, advance.to())
  }

  grown
}

// The cells that the advances lead to go from blank to ink, and no other cell changes at all.
spec fn inks_just(before: Panel, after: Panel, advances: [Advance]) -> Bool {
  every spot: Spot {
    if any advance in advances { leads_to(advance, spot) } {
      before.at(spot) == Cell {} and after.is_ink(spot)
    } else {
      after.at(spot) == before.at(spot)
    }
  }
}

pub spec fn leads_to(advance: Advance, spot: Spot) -> Bool {
  spot.x == advance.from.x + advance.direction.dx
    and spot.y == advance.from.y + advance.direction.dy
}

// A stray dot would make another letter, so each new cell hangs from ink that was there.
pub spec fn adds_no_stray_ink(before: Panel, after: Panel) -> Bool {
  every added: Spot {
    if after.is_ink(added) and not before.is_ink(added) { is_rooted(before, after, added) }
  }
}

// One can walk to `added` from an old cell of its own stroke, which may stretch and isn't
// protected.
spec fn is_rooted(before: Panel, after: Panel, added: Spot) -> Bool {
  cell = after.at(added)
  not cell.is_protected and cell.stroke?.may_stretch == true and any root: Spot {
    before.at(root) == cell and are_linked(after, root, added, :side)
  }
}

pub spec fn is_fair(before: Panel, after: Panel) -> Bool {
  only_fills_blanks(before, after)
    and joins_nothing(before, after)
    and closes_no_ring(before, after)
}

// Protected cells and ink stay just as they were.
spec fn only_fills_blanks(before: Panel, after: Panel) -> Bool {
  after.width == before.width and after.height == before.height and every spot: Spot {
    if before.at(spot).is_protected or before.is_ink(spot) { after.at(spot) == before.at(spot) }
  }
}

// If one could walk over ink from one cell to another afterward, then one could before.
spec fn joins_nothing(before: Panel, after: Panel) -> Bool {
  every a: Spot {
    every b: Spot {
      every contact: Contact {
        if before.is_ink(a) and before.is_ink(b) and are_linked(after, a, b, contact) {
          are_linked(before, a, b, contact)
        }
      }
    }
  }
}

// Every ring of ink was there before.
spec fn closes_no_ring(before: Panel, after: Panel) -> Bool {
  every ring: List<Spot> {
    if is_ring(after, ring) { is_ring(before, ring) }
  }
}

// New ink lies only against its own stroke, where that may stretch and isn't protected.
pub spec fn grows_where_allowed(before: Panel, after: Panel) -> Bool {
  every added: Spot {
    every other: Spot {
      if after.is_ink(added)
          and not before.is_ink(added)
          and after.is_ink(other)
          and touch(added, other, :side) {
        cell = after.at(other)
        cell == after.at(added) and not cell.is_protected and cell.stroke?.may_stretch == true
      }
    }
  }
}

pub spec fn adds_no_fault(before: Panel, after: Panel) -> Bool {
  every block: Spot {
    if review.has_block(before, block) { is_no_worse(before, after, block) }
  }
}

// The block hasn't become thick, empty or checkered.
spec fn is_no_worse(before: Panel, after: Panel, block: Spot) -> Bool {
  now = review.pattern_at(after, block)
  now == :sound or now == review.pattern_at(before, block)
}

spec fn touch(a: Spot, b: Spot, contact: Contact) -> Bool {
  -1 <= a.x - b.x <= 1
    and -1 <= a.y - b.y <= 1
    and (contact == :side_or_corner or a.x == b.x or a.y == b.y)
}

spec fn is_walk(panel: Panel, walk: [Spot], contact: Contact) -> Bool {
  (every i in 0..walk.size { panel.is_ink(walk[i]) })
    and every i in 1..walk.size { touch(walk[i - 1], walk[i], contact) }
}

spec fn are_linked(panel: Panel, a: Spot, b: Spot, contact: Contact) -> Bool {
  any walk: Walk {
    leads(walk.spots, a, b) and is_walk(panel, walk.spots, contact)
  }
}

// A ring is a walk over ink that ends beside its start, and visits no cell twice. A thick spot is
// the smallest one. The gaps that a ring shuts in are a `loops.Loop`.
spec fn is_ring(panel: Panel, ring: [Spot]) -> Bool {
  ring.size >= 4
    and is_walk(panel, ring, :side)
    and touch(ring[0], ring[ring.size - 1], :side)
    and every i in 0..ring.size {
      every j in 0..i { ring[i] != ring[j] }
    }
}
