// A design is what the student works on. Once it has been turned four times, whatever is done to
// one copy of the word is done to all four.
import json { Json }
import ./panel { Direction, Panel, Side, Spot, min_side }
import ./sketch
import ./strokes
import ./turning

pub data Design { panel: Panel, is_fourfold: Bool = false }

// The spot, and then where it is in each of the other copies, going clockwise.
pub fn Design.copies(self, spot: Spot) -> List<Spot> {
  var spots: List<Spot> = [spot]
  if @is_fourfold {
    for i in 0..3 { spots.push(turning.turned_spot(@panel, spots[i])) }
  }

  spots
}

pub fn Design.turned(self) -> Design { Design { ..self, panel: turning.turned(@panel) } }

// Moves an edge outward, or inward if `cells` is negative. A fourfold design moves all four.
pub fn Design.with_edge_moved(self, edge: Direction, cells: Int) -> Design? {
  (left, right) = (@shift(:left, edge, cells), @shift(:right, edge, cells))
  (top, bottom) = (@shift(:up, edge, cells), @shift(:down, edge, cells))
  width = try Side.of(@panel.width + left + right)
  height = try Side.of(@panel.height + top + bottom)
  Design { ..self, panel: try reframed(@panel, Spot { x: -left, y: -top }, width, height) }
}

fn Design.shift(self, edge: Direction, moved: Direction, cells: Int) -> Int {
  if @is_fourfold or edge == moved { cells } else { 0 }
}

// Drops the blank rows and columns around the lettering, as far as the smallest panel allows.
pub fn Design.trimmed(self) -> Design {
  marked = @panel.spots().filter(spot => not @panel.at(spot).is_blank())
  (left, width) = extent(marked.map(spot => spot.x)) else return self
  (top, height) = extent(marked.map(spot => spot.y)) else return self
  panel = reframed(@panel, Spot { x: left, y: top }, width, height) else panic("a trim cut a mark")
  Design { ..self, panel }
}

// Where the shortest side that covers these places starts, and how long it is.
fn extent(places: [Int]) -> (Int, Side)? {
  (low, high) = (try places.min(), try places.max())
  length = max(high - low + 1, min_side)
  (low - (length - (high - low + 1)) / 2, try Side.of(length))
}

// The same lettering in a new frame, whose top left is at `corner`. It's none if that would cut off
// any ink or protected gap.
fn reframed(panel: Panel, corner: Spot, width: Side, height: Side) -> Panel? {
  require -100 <= corner.x <= 100 and -100 <= corner.y <= 100
  claim if result is some(framed) {
    every spot: Spot {
      if not panel.at(spot).is_blank() {
        framed.at(Spot { x: spot.x - corner.x, y: spot.y - corner.y }) == panel.at(spot)
      }
    }
  }

  for spot in panel.spots() {
    is_inside = 0 <= spot.x - corner.x < width and 0 <= spot.y - corner.y < height
    if not is_inside and not panel.at(spot).is_blank() { return none }
  }

  Panel.filled_by(width, height, spot => panel.at(Spot {
    x: spot.x + corner.x,
    y: spot.y + corner.y,
  }))
}

// A design is saved as a sketch, with the number of the stroke that each cell of ink belongs to.
pub data Saved is Json { rows: List<Text>, stroke_ids: List<Int>, is_fourfold: Bool = false }

pub Design is StandIn {
  fn stand_in(self) -> Saved {
    stroke_ids = @panel.spots().filter_map(spot => @panel.at(spot).stroke?.id)
    Saved { rows: sketch.write(@panel), stroke_ids, is_fourfold: @is_fourfold }
  }

  fn from_stand_in(take saved: Saved) -> Design? {
    var panel = try sketch.read(saved.rows)
    ink = panel.ink()
    if ink.size != saved.stroke_ids.size { return none }
    if saved.is_fourfold and not turning.looks_fourfold(panel) { return none }
    for i, spot in ink {
      panel.put(spot, panel.at(spot).numbered(saved.stroke_ids[i]))
    }

    strokes.renumber(edit panel)

    // Copies that only look alike can't be edited together. Earlier versions of the page kept such
    // designs, so they're unlinked and not refused.
    Design { panel, is_fourfold: saved.is_fourfold and turning.is_fourfold(panel) }
  }
}
