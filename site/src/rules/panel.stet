// A panel is the grid that lettering is painted on. Its x runs to the right, and its y runs down.

pub const min_side = 3
pub const max_side = 63

pub type Side = Int where min_side <= it <= max_side

pub data Spot { x: Int, y: Int }

pub table Direction | dx: Int | dy: Int {
  up                | 0       | -1
  right             | 1       | 0
  down              | 0       | 1
  left              | -1      | 0
}

// Turns are clockwise.
pub fn Direction.turned(self, quarters: Size) -> Direction {
  Direction.all[(Int(self) + quarters) % 4]
}

pub fn Spot.step(self, direction: Direction, distance: Int = 1) -> Spot {
  Spot { x: @x + direction.dx * distance, y: @y + direction.dy * distance }
}

pub spec fn Spot.is_beside(self, other: Spot) -> Bool {
  (@x - other.x).abs() + (@y - other.y).abs() == 1
}

pub type Contact = side | side_or_corner

pub spec fn Spot.meets(self, other: Spot, contact: Contact) -> Bool {
  @is_beside(other)
    or (contact == :side_or_corner and (@x - other.x).abs() == 1 and (@y - other.y).abs() == 1)
}

pub fn Spot.neighbors(self, contact: Contact) -> List<Spot> {
  claim every other: Spot { result.has(other) == @meets(other, contact) }

  (up, right, down, left) = (@step(:up), @step(:right), @step(:down), @step(:left))
  if contact == :side { return [up, right, down, left] }
  [up, right, down, left, up.step(:right), right.step(:down), down.step(:left), left.step(:up)]
}

// A list in code has a limit on its size, but a walk can always take one more step.
pub spec data Walk { spots: [Spot] }

pub spec fn leads(walk: [Spot], from: Spot, to: Spot) -> Bool {
  walk.size > 0 and walk[0] == from and walk[walk.size - 1] == to
}

// Each cell of ink knows which stroke it was painted as. That's how an accidental join can be told
// from one that was meant.
pub data Stroke { id: Int, may_stretch: Bool = false }

// A cell with no stroke is a gap. A gap can be protected too, as the eye of a letter often is.
pub data Cell { stroke: Stroke? = none, is_protected: Bool = false }

pub fn Cell.is_ink(self) -> Bool { @stroke is not none }

pub fn Cell.is_blank(self) -> Bool {
  claim result == (self == Cell {})

  @stroke is none and not @is_protected
}

// Whether the cells are the same, but for the numbers of their strokes.
pub fn Cell.looks_like(self, other: Cell) -> Bool {
  claim result == (@numbered(0) == other.numbered(0))

  @is_protected == other.is_protected and @stroke?.may_stretch == other.stroke?.may_stretch
}

// The same cell, as part of the stroke that has this number.
pub fn Cell.numbered(self, id: Int) -> Cell {
  Cell { ..self, stroke: @stroke.map(stroke => Stroke { ..stroke, id }) }
}

pub type Panel { pub readonly width: Side, pub readonly height: Side, rows: List<List<Cell>> }
  claim @rows.size == @height
  claim every row in @rows { row.size == @width }

pub fn Panel.new(width: Side, height: Side) -> Panel {
  claim result.width == width and result.height == height
  claim every spot: Spot { result.at(spot) == Cell {} }

  Panel { width, height, rows: List.filled(height, List.filled(width, Cell {})) }
}

pub fn Panel.filled_by(width: Side, height: Side, cell_at: pure fn(Spot) -> Cell) -> Panel {
  claim result.width == width and result.height == height
  claim every spot: Spot {
    if result.has(spot) { result.at(spot) == cell_at(spot) }
  }

  rows = List.filled_by(height, y => List.filled_by(width, x => cell_at(Spot { x, y })))
  Panel { width, height, rows }
}

pub fn Panel.has(self, spot: Spot) -> Bool { 0 <= spot.x < @width and 0 <= spot.y < @height }

// Everything beyond the edge is a blank gap.
pub fn Panel.at(self, spot: Spot) -> Cell {
  if @has(spot) { @rows[spot.y][spot.x] } else { Cell {} }
}

pub fn Panel.is_ink(self, spot: Spot) -> Bool { @at(spot).is_ink() }

pub spec fn Panel.looks_like(self, other: Panel) -> Bool {
  @width == other.width
    and @height == other.height
    and every spot: Spot { @at(spot).looks_like(other.at(spot)) }
}

pub spec fn Panel.is_one_stroke(self, a: Spot, b: Spot) -> Bool {
  @is_ink(a) and @at(a).stroke?.id == @at(b).stroke?.id
}

pub fn Panel.put(edit self, spot: Spot, cell: Cell) {
  require @has(spot)
  claim @width == old @width and @height == old @height
  claim every other: Spot {
    @at(other) == if other == spot { cell } else { (old self).at(other) }
  }

  @rows[spot.y][spot.x] = cell
}

// Every spot, row by row from the top left.
pub fn Panel.spots(self) -> List<Spot> {
  claim every spot: Spot { result.has(spot) == @has(spot) }

  // A saved design relies on the order being the same for all panels of one size.
  claim result == spots_within(@width, @height)

  spots_within(@width, @height)
}

fn spots_within(width: Side, height: Side) -> List<Spot> {
  claim every spot: Spot {
    result.has(spot) == (0 <= spot.x < width and 0 <= spot.y < height)
  }

  var spots = List<Spot>()
  for y in 0..height {
    for x in 0..width { spots.push(Spot { x, y }) }
  }

  spots
}

pub fn Panel.ink(self) -> List<Spot> {
  claim every spot: Spot { result.has(spot) == @is_ink(spot) }

  @spots().filter(spot => @is_ink(spot))
}

// The ink and the protected gaps.
pub fn Panel.lettering(self) -> List<Spot> {
  claim every spot: Spot {
    result.has(spot) == (@is_ink(spot) or @at(spot).is_protected)
  }

  @spots().filter(spot => not @at(spot).is_blank())
}

pub proof fn ink_is_in_order(one: Panel, other: Panel) {
  require other.looks_like(one)
  claim one.ink() == other.ink()

  filter_same(one.spots(), spot => one.is_ink(spot), spot => other.is_ink(spot))
}
