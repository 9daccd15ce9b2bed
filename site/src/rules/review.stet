// Finds what keeps a design from passing: thick spots, empty pockets and accidental joins.
import ./panel { Direction, Panel, Spot }
import ./strokes

// A block is a square of four cells, and is known by its top left cell.
pub fn block_cells(block: Spot) -> [Spot; 4] {
  [block, block.step(:right), block.step(:down), block.step(:right).step(:down)]
}

pub fn has_block(panel: Panel, block: Spot) -> Bool {
  0 <= block.x < panel.width - 1 and 0 <= block.y < panel.height - 1
}

pub type Pattern = thick | pocket | checkered | sound

// What a block is, going by whether its top left, top right, bottom left and bottom right are ink.
table pattern(a: Bool, b: Bool, c: Bool, d: Bool) -> Pattern {
  true  | true  | true  | true  => :thick
  false | false | false | false => :pocket
  true  | false | false | true  => :checkered
  false | true  | true  | false => :checkered
  _     | _     | _     | _     => :sound
}

pub fn pattern_at(panel: Panel, block: Spot) -> Pattern {
  require has_block(panel, block)

  [a, b, c, d] = block_cells(block)
  pattern(panel.is_ink(a), panel.is_ink(b), panel.is_ink(c), panel.is_ink(d))
}

pub fn blocks(panel: Panel, wanted: Pattern) -> List<Spot> {
  claim every block: Spot {
    result.has(block) == (has_block(panel, block) and pattern_at(panel, block) == wanted)
  }

  panel.spots().filter(block => has_block(panel, block) and pattern_at(panel, block) == wanted)
}

// Two cells of ink that touch where they shouldn't.
pub data Join { from: Spot, to: Spot }

pub fn Join.is_at_corner(self) -> Bool { @from.x != @to.x and @from.y != @to.y }

// Ink that meets only at a corner is always a slip, even within one stroke.
fn corner_joins(panel: Panel) -> List<Join> {
  blocks(panel, :checkered).map(block => {
    [a, b, c, d] = block_cells(block)
    if panel.is_ink(a) { Join { from: a, to: d } } else { Join { from: b, to: c } }
  })
}

// Two strokes may lie side by side for many cells, which is reported as one join.
fn side_joins(panel: Panel) -> List<Join> {
  var joins = Map<(Int, Int), Join>()
  for from in panel.spots() {
    one = panel.at(from).stroke else continue
    for to in [from.step(:right), from.step(:down)] {
      other = panel.at(to).stroke else continue
      pair = (min(one.id, other.id), max(one.id, other.id))
      if one.id != other.id and not joins.has(pair) { joins[pair] = Join { from, to } }
    }
  }

  joins.values()
}

pub data Review { thick: List<Spot>, pockets: List<Spot>, joins: List<Join> }

pub fn Review.of(panel: Panel) -> Review {
  // A design passes only when it has no two-by-two block of all ink or all gap.
  claim if result.passes() { is_even(panel) }

  // An even design fails only for a join.
  claim if is_even(panel) { result.thick.is_empty() and result.pockets.is_empty() }

  (thick, pockets) = (blocks(panel, :thick), blocks(panel, :pocket))
  Review { thick, pockets, joins: side_joins(panel) + corner_joins(panel) }
}

pub fn Review.passes(self) -> Bool {
  @thick.is_empty() and @pockets.is_empty() and @joins.is_empty()
}

// Every square of four cells has both ink and gap in it.
spec fn is_even(panel: Panel) -> Bool {
  every corner: Spot {
    if 0 <= corner.x < panel.width - 1 and 0 <= corner.y < panel.height - 1 {
      1 <= ink_in_pair(panel, corner) + ink_in_pair(panel, Spot { ..corner, y: corner.y + 1 }) <= 3
    }
  }
}

spec fn ink_in_pair(panel: Panel, left: Spot) -> Int {
  require panel.has(left)

  right = Spot { ..left, x: left.x + 1 }
  (if panel.is_ink(left) { 1 } else { 0 }) + (if panel.is_ink(right) { 1 } else { 0 })
}

// People see blocks that overlap by half as one thick spot or one pocket.
pub fn gathered(blocks: [Spot]) -> List<List<Spot>> { strokes.patches(blocks, (_, _) => true) }
