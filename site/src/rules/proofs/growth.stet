part of growth

// `leaf` is a blank cell, and any ink that touches it touches `stem` in the same way.
spec fn is_leaf(panel: Panel, stem: Spot, leaf: Spot) -> Bool {
  panel.has(leaf)
    and panel.at(leaf).is_blank()
    and panel.is_ink(stem)
    and touch(stem, leaf, :side)
    and every spot: Spot {
      if panel.is_ink(spot) and touch(spot, leaf, :side_or_corner) {
        touch(spot, stem, :side) and (spot == stem or not touch(spot, leaf, :side))
      }
    }
}

spec fn adds_leaf(before: Panel, after: Panel, stem: Spot, leaf: Spot) -> Bool {
  is_leaf(before, stem, leaf)
    and after.width == before.width
    and after.height == before.height
    and every spot: Spot { spot == leaf or after.at(spot) == before.at(spot) }
}

proof fn leaf_is_fair(before: Panel, after: Panel, stem: Spot, leaf: Spot) {
  require adds_leaf(before, after, stem, leaf)
  claim is_fair(before, after)

  prove every ring: List<Spot> {
    if is_ring(after, ring) { is_ring(before, ring) }
  } by {
    ring_misses_leaf(before, after, stem, leaf, ring)
  }

  prove every a: Spot {
    every b: Spot {
      every contact: Contact {
        if before.is_ink(a) and before.is_ink(b) and are_linked(after, a, b, contact) {
          are_linked(before, a, b, contact)
        }
      }
    }
  } by {
    link_is_old(before, after, stem, leaf, a, b, contact)
  }
}

// A cell in a ring has two neighbors in it, and a leaf has only one.
proof fn ring_misses_leaf(before: Panel, after: Panel, stem: Spot, leaf: Spot, ring: [Spot]) {
  require adds_leaf(before, after, stem, leaf) and is_ring(after, ring)
  claim is_ring(before, ring)

  prove every i in 0..ring.size { ring[i] != leaf } by {
    not_in_ring(before, after, stem, leaf, ring, i)
  }
}

proof fn not_in_ring(before: Panel, after: Panel, stem: Spot, leaf: Spot, ring: [Spot], i: Int) {
  require adds_leaf(before, after, stem, leaf) and is_ring(after, ring) and 0 <= i < ring.size
  claim ring[i] != leaf

  previous = ring[if i == 0 { ring.size - 1 } else { i - 1 }]
  next = ring[if i == ring.size - 1 { 0 } else { i + 1 }]
  prove previous != next and previous != ring[i] and next != ring[i]
}

proof fn link_is_old(
  before: Panel,
  after: Panel,
  stem: Spot,
  leaf: Spot,
  a: Spot,
  b: Spot,
  contact: Contact,
) {
  require adds_leaf(before, after, stem, leaf)
  require before.is_ink(a) and before.is_ink(b) and are_linked(after, a, b, contact)
  claim are_linked(before, a, b, contact)

  prove every walk: Walk {
    if leads(walk.spots, a, b) and is_walk(after, walk.spots, contact) {
      are_linked(before, a, b, contact)
    }
  } by {
    walk_around_leaf(before, after, stem, leaf, walk.spots, contact)
  }
}

// A walk that steps on the leaf could have stepped on its stem instead.
proof fn walk_around_leaf(
  before: Panel,
  after: Panel,
  stem: Spot,
  leaf: Spot,
  walk: [Spot],
  contact: Contact,
) {
  require adds_leaf(before, after, stem, leaf) and is_walk(after, walk, contact)
  require walk.size > 0 and before.is_ink(walk[0]) and before.is_ink(walk[walk.size - 1])
  claim are_linked(before, walk[0], walk[walk.size - 1], contact)

  detour = walk.map(spot => if spot == leaf { stem } else { spot })
  prove every i in 0..walk.size { before.is_ink(detour[i]) }
  prove every i in 1..walk.size { touch(detour[i - 1], detour[i], contact) }
  walk_links(before, Walk { spots: detour }, contact)
}

proof fn leaf_is_rooted(first: Panel, before: Panel, after: Panel, stem: Spot, leaf: Spot) {
  require adds_no_stray_ink(first, before) and only_fills_blanks(first, before)
  require adds_leaf(before, after, stem, leaf)
  require can_sprout(before.at(stem)) and after.at(leaf) == before.at(stem)
  claim adds_no_stray_ink(first, after)

  prove every root: Spot {
    every end: Spot {
      if are_linked(before, root, end, :side) {
        are_linked(after, root, end, :side)
          and (end != stem or are_linked(after, root, leaf, :side))
      }
    }
  } by {
    link_lasts(before, after, stem, leaf, root, end)
  }

  walk_links(after, Walk { spots: [stem, leaf] }, :side)
}

proof fn link_lasts(before: Panel, after: Panel, stem: Spot, leaf: Spot, root: Spot, end: Spot) {
  require adds_leaf(before, after, stem, leaf) and after.is_ink(leaf)
  require are_linked(before, root, end, :side)
  claim are_linked(after, root, end, :side)
  claim if end == stem { are_linked(after, root, leaf, :side) }

  prove every walk: Walk {
    if leads(walk.spots, root, end) and is_walk(before, walk.spots, :side) {
      are_linked(after, root, end, :side) and (end != stem or are_linked(after, root, leaf, :side))
    }
  } by {
    walk_links(after, walk, :side)
    if end == stem {
      walk_links(after, Walk { spots: walk.spots + [leaf] }, :side)
    }
  }
}

proof fn walk_links(panel: Panel, walk: Walk, contact: Contact) {
  require walk.spots.size > 0 and is_walk(panel, walk.spots, contact)
  claim are_linked(panel, walk.spots[0], walk.spots[walk.spots.size - 1], contact)
}

proof fn leaf_adds_no_fault(first: Panel, before: Panel, after: Panel, stem: Spot, leaf: Spot) {
  require adds_no_fault(first, before) and adds_leaf(before, after, stem, leaf)
  require after.is_ink(leaf) and first.width == before.width and first.height == before.height
  claim adds_no_fault(first, after)

  prove every block: Spot {
    if review.has_block(before, block) { is_no_worse(before, after, block) }
  } by {
    block_is_no_worse(before, after, stem, leaf, block)
  }
}

proof fn block_is_no_worse(before: Panel, after: Panel, stem: Spot, leaf: Spot, block: Spot) {
  require adds_leaf(before, after, stem, leaf) and after.is_ink(leaf)
  require review.has_block(before, block)
  claim is_no_worse(before, after, block)

  (x, y) = (block.x, block.y)
  (a, b, c, d) = (block, Spot { x: x + 1, y }, Spot { x, y: y + 1 }, Spot { x: x + 1, y: y + 1 })
  prove review.block_cells(block) == [a, b, c, d]
  prove every spot in [a, b, c, d] { spot == leaf or after.is_ink(spot) == before.is_ink(spot) }
  prove if leaf == a and before.is_ink(d) { stem == b or stem == c }
  prove if leaf == b and before.is_ink(c) { stem == a or stem == d }
  prove if leaf == c and before.is_ink(b) { stem == a or stem == d }
  prove if leaf == d and before.is_ink(a) { stem == b or stem == c }
}

proof fn leaf_shuts_nothing_in(before: Panel, after: Panel, stem: Spot, leaf: Spot) {
  require adds_leaf(before, after, stem, leaf)
  claim loops.shuts_nothing_in(before, after)

  prove every gaps: Gaps {
    if loops.are_shut_in(after, gaps.spots) {
      every spot in gaps.spots { loops.is_shut_in(before, spot) }
    }
  } by {
    if any gap in gaps.spots { touch(gap, leaf, :side_or_corner) } {
      leaf_was_shut_in(before, after, stem, leaf, gaps.spots)
    }
  }
}

// The gaps around a leaf are connected, by way of the cell ahead of it. So if one of them is shut
// in, they all are.
proof fn leaf_was_shut_in(before: Panel, after: Panel, stem: Spot, leaf: Spot, gaps: [Spot]) {
  require adds_leaf(before, after, stem, leaf) and loops.are_shut_in(after, gaps)
  require any gap in gaps { touch(gap, leaf, :side_or_corner) }
  claim loops.are_shut_in(before, gaps + [leaf])

  (dx, dy) = (leaf.x - stem.x, leaf.y - stem.y)
  ahead = Spot { x: leaf.x + dx, y: leaf.y + dy }
  (left, right) = (Spot { x: leaf.x + dy, y: leaf.y - dx }, Spot { x: leaf.x - dy, y: leaf.y + dx })
  prove not after.is_ink(ahead) and not after.is_ink(left) and not after.is_ink(right)
  prove gaps.has(left) or gaps.has(right)
  prove gaps.has(ahead)
  prove gaps.has(left) and gaps.has(right)
  prove every other: Spot {
    if touch(other, leaf, :side_or_corner) {
      other == leaf or before.is_ink(other) or gaps.has(other)
    }
  }
}
