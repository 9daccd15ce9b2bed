// Finds what keeps a design from passing: thick spots, empty pockets and accidental joins.
import ./loops { Loop }
import ./panel { Direction, Panel, Spot }
import ./strokes

// A block is a square of four cells, and is known by its top left cell.
pub fn block_cells(block: Spot) -> [Spot; 4] {
  [block, block.step(:right), block.step(:down), block.step(:right).step(:down)]
}

// The cells of a thick spot or a pocket, each once.
pub fn cells_of(blocks: [Spot]) -> List<Spot> {
  claim every spot: Spot {
    result.has(spot) == any block in blocks { is_in_block(spot, block) }
  }

  Set.of(blocks.flat_map(block => block_cells(block))).into_list()
}

spec fn is_in_block(spot: Spot, block: Spot) -> Bool {
  0 <= spot.x - block.x <= 1 and 0 <= spot.y - block.y <= 1
}

pub fn has_block(panel: Panel, block: Spot) -> Bool {
  0 <= block.x < panel.width - 1 and 0 <= block.y < panel.height - 1
}

pub type Pattern = thick | empty | checkered | sound

// What a block is, going by whether its top left, top right, bottom left and bottom right are ink.
table pattern(a: Bool, b: Bool, c: Bool, d: Bool) -> Pattern {
  true  | true  | true  | true  => :thick
  false | false | false | false => :empty
  true  | false | false | true  => :checkered
  false | true  | true  | false => :checkered
  _     | _     | _     | _     => :sound
}

pub fn pattern_at(panel: Panel, block: Spot) -> Pattern {
  require has_block(panel, block)

  [a, b, c, d] = block_cells(block)
  pattern(panel.is_ink(a), panel.is_ink(b), panel.is_ink(c), panel.is_ink(d))
}

fn blocks(panel: Panel, wanted: Pattern) -> List<Spot> {
  claim every block: Spot {
    result.has(block) == (has_block(panel, block) and pattern_at(panel, block) == wanted)
  }

  panel.spots().filter(block => has_block(panel, block) and pattern_at(panel, block) == wanted)
}

// An empty block is reserved if all its gaps are protected.
fn is_reserved(panel: Panel, block: Spot) -> Bool {
  // This is asked of every empty block as a drag moves, and the first cell settles most of them.
  panel.at(block).is_protected and block_cells(block).all(spot => panel.at(spot).is_protected)
}

fn unreserved(panel: Panel, empty: [Spot]) -> List<Spot> {
  empty.filter(block => not is_reserved(panel, block))
}

// The blocks that pockets are gathered from.
pub fn pocket_blocks(panel: Panel) -> List<Spot> {
  claim every corner: Spot { result.has(corner) == is_left_to_fill(panel, corner) }

  unreserved(panel, blocks(panel, :empty))
}

// Two cells of ink that touch where they shouldn't.
pub data Join { from: Spot, to: Spot }

pub fn Join.is_at_corner(self) -> Bool { @from.x != @to.x and @from.y != @to.y }

// Ink that meets only at a corner is always a slip, even within one stroke.
fn corner_joins(panel: Panel) -> List<Join> {
  claim every join in result { meet_at_corner(panel, join.from, join.to) }
  claim lists_corner_joins(panel, result)

  checkered = blocks(panel, :checkered)
  joins = checkered.map(block => {
    [a, b, c, d] = block_cells(block)
    if panel.is_ink(a) { Join { from: a, to: d } } else { Join { from: b, to: c } }
  })

  prove every from: Spot {
    every to: Spot {
      if meet_at_corner(panel, from, to) and from.y < to.y { joins.has(Join { from, to }) }
    }
  } by {
    block = Spot { x: min(from.x, to.x), y: from.y }
    prove has_block(panel, block) and pattern_at(panel, block) == :checkered
    prove checkered.has(block)
    if checkered.find(block) is some(i) { prove joins[i] == Join { from, to } }
  }

  joins
}

fn side_joins(panel: Panel) -> List<Join> {
  claim every join in result { meet_at_side(panel, join.from, join.to) }
  claim lists_side_joins(panel, result)

  var joins = List<Join>()
  spots = panel.spots()
  for done, from in spots {
    invariant every seen in spots[..done] { lists_side_joins_from(panel, joins, seen) }

    one = panel.at(from).stroke else continue
    for to in [from.step(:right), from.step(:down)] {
      other = panel.at(to).stroke else continue
      if one.id != other.id { joins.push(Join { from, to }) }
    }
  }

  joins
}

// Each empty block is among either the `pockets` or the `reserved`. Each of the `loops` is an
// accidental join too.
pub data Review {
  thick: List<Spot>,
  pockets: List<Spot>,
  reserved: List<Spot>,
  joins: List<Join>,
  loops: List<Loop>,
}

pub fn Review.of(panel: Panel) -> Review {
  // The brief's rule: a design passes only when it has no two-by-two block of all ink or all gap.
  // It must have no accidental join either, and nothing else keeps it from passing.
  claim result.passes()
    == (has_no_uniform_block(panel) and has_no_join(panel) and loops.has_no_bare_loop(panel))

  // The blocks that are listed are just those that are all ink, and all gap.
  claim every corner: Spot { result.thick.has(corner) == is_block_with(panel, corner, 4) }
  claim every corner: Spot {
    (result.pockets.has(corner) or result.reserved.has(corner)) == is_block_with(panel, corner, 0)
  }

  // An empty block is in a pocket if it has an unprotected gap, and is reserved if it hasn't.
  claim every corner: Spot { result.pockets.has(corner) == is_left_to_fill(panel, corner) }
  claim every corner in result.reserved { not is_left_to_fill(panel, corner) }

  // Each join that's listed is real, and none is missed.
  claim every join in result.joins {
    if join.is_at_corner() {
      meet_at_corner(panel, join.from, join.to)
    } else {
      meet_at_side(panel, join.from, join.to)
    }
  }

  claim lists_corner_joins(panel, result.joins) and lists_side_joins(panel, result.joins)
  claim loops.are_listed(panel, result.loops)

  (thick, empty) = (blocks(panel, :thick), blocks(panel, :empty))
  pockets = unreserved(panel, empty)
  reserved = empty.filter(block => is_reserved(panel, block))
  prove (pockets.is_empty() and reserved.is_empty()) == empty.is_empty()
  prove (thick.is_empty() and empty.is_empty()) == has_no_uniform_block(panel)
  Review {
    thick,
    pockets,
    reserved,
    joins: side_joins(panel) + corner_joins(panel),
    loops: loops.bare(panel),
  }
}

// A reserved block is no pocket, but it's still all gap.
pub fn Review.passes(self) -> Bool {
  @thick.is_empty() and @pockets.is_empty() and @reserved.is_empty() and not @has_joins()
}

pub fn Review.has_joins(self) -> Bool { not @joins.is_empty() or not @loops.is_empty() }

// Every square of four cells has both ink and gap in it.
spec fn has_no_uniform_block(panel: Panel) -> Bool {
  every corner: Spot {
    if 0 <= corner.x < panel.width - 1 and 0 <= corner.y < panel.height - 1 {
      1 <= ink_in_pair(panel, corner) + ink_in_pair(panel, Spot { ..corner, y: corner.y + 1 }) <= 3
    }
  }
}

spec fn is_block_with(panel: Panel, corner: Spot, ink: Int) -> Bool {
  0 <= corner.x < panel.width - 1
    and 0 <= corner.y < panel.height - 1
    and ink_in_pair(panel, corner) + ink_in_pair(panel, Spot { ..corner, y: corner.y + 1 }) == ink
}

// The block is all gap, and at least one of its gaps isn't protected.
spec fn is_left_to_fill(panel: Panel, corner: Spot) -> Bool {
  is_block_with(panel, corner, 0)
    and any gap: Spot { is_in_block(gap, corner) and not panel.at(gap).is_protected }
}

spec fn ink_in_pair(panel: Panel, left: Spot) -> Int {
  require panel.has(left)

  right = Spot { ..left, x: left.x + 1 }
  (if panel.is_ink(left) { 1 } else { 0 }) + (if panel.is_ink(right) { 1 } else { 0 })
}

// The cells share a side, and are ink of different strokes.
spec fn meet_at_side(panel: Panel, a: Spot, b: Spot) -> Bool {
  panel.is_ink(a) and panel.is_ink(b) and a.is_beside(b) and not panel.is_one_stroke(a, b)
}

// The cells are ink and share a corner, and the other two cells at that corner are gaps.
spec fn meet_at_corner(panel: Panel, a: Spot, b: Spot) -> Bool {
  panel.is_ink(a)
    and panel.is_ink(b)
    and (a.x - b.x).abs() == 1
    and (a.y - b.y).abs() == 1
    and not panel.is_ink(Spot { x: a.x, y: b.y })
    and not panel.is_ink(Spot { x: b.x, y: a.y })
}

spec fn has_no_join(panel: Panel) -> Bool {
  every a: Spot {
    every b: Spot {
      not meet_at_side(panel, a, b) and not meet_at_corner(panel, a, b)
    }
  }
}

// Each is listed from its upper cell.
spec fn lists_corner_joins(panel: Panel, joins: [Join]) -> Bool {
  every from: Spot {
    every to: Spot {
      if meet_at_corner(panel, from, to) and from.y < to.y { joins.has(Join { from, to }) }
    }
  }
}

// Every place where two strokes meet is listed, from its upper or left cell.
spec fn lists_side_joins(panel: Panel, joins: [Join]) -> Bool {
  every from: Spot { lists_side_joins_from(panel, joins, from) }
}

spec fn lists_side_joins_from(panel: Panel, joins: [Join], from: Spot) -> Bool {
  every to: Spot {
    if meet_at_side(panel, from, to) and from.x <= to.x and from.y <= to.y {
      joins.has(Join { from, to })
    }
  }
}

// People see blocks that overlap by half as one thick spot or one pocket.
pub fn gathered(blocks: [Spot]) -> List<List<Spot>> {
  // Each block is in just one of them, and they have no other blocks.
  claim every block: Spot {
    blocks.has(block) == any patch in result { patch.has(block) }
  }

  claim strokes.are_apart(result)

  strokes.patches(blocks, :side, (_, _) => true)
}

// Keep makes one stroke of two, so all the places where those two touch stand or fall together.
// Each touch of corners is by itself.
pub fn gathered_joins(panel: Panel, joins: [Join]) -> List<List<Join>> {
  var by_strokes = Map<(Int, Int), List<Join>>(), corners = List<List<Join>>()
  for join in joins {
    if join.is_at_corner() {
      corners.push([join])
      continue
    }

    one = panel.at(join.from).stroke?.id else panic("a join is of ink")
    other = panel.at(join.to).stroke?.id else panic("a join is of ink")
    by_strokes.get_or_insert((min(one, other), max(one, other)), []).push(join)
  }

  by_strokes.values() + corners
}
