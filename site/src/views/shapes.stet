// SVG path data for things on the grid. A cell is one unit wide.
import ../rules/panel { Spot }

pub fn cells(spots: [Spot]) -> Text { spots.map(spot => "M{spot.x} {spot.y}h1v1h-1z").join("") }

// The four cells of each block.
pub fn blocks(corners: [Spot]) -> Text {
  corners.map(corner => "M{corner.x} {corner.y}h2v2h-2z").join("")
}

// A point in the middle of each cell, which a line's cap turns into a dot.
pub fn dots(spots: [Spot]) -> Text { spots.map(spot => "M{spot.x} {spot.y}m.5 .5h0").join("") }

// A diamond on the corner that each block's four cells share.
pub fn diamonds(corners: [Spot], radius: F64) -> Text {
  outline = "m0 {-radius}l{radius} {radius} {-radius} {radius} {-radius} {-radius}z"
  corners.map(corner => "M{corner.x + 1} {corner.y + 1}{outline}").join("")
}

// The sides that these cells don't share with one another.
pub fn outline(spots: [Spot]) -> Text {
  inside = Set.of(spots)
  var path = ""
  for spot in spots {
    if not inside.has(spot.step(:up)) { path.add("M{spot.x} {spot.y}h1") }
    if not inside.has(spot.step(:down)) { path.add("M{spot.x} {spot.y + 1}h1") }
    if not inside.has(spot.step(:left)) { path.add("M{spot.x} {spot.y}v1") }
    if not inside.has(spot.step(:right)) { path.add("M{spot.x + 1} {spot.y}v1") }
  }

  path
}

pub fn crosses(spots: [Spot]) -> Text {
  spots.map(spot => "M{spot.x} {spot.y}m.25 .25l.5 .5m0 -.5l-.5 .5").join("")
}

// The lines between the cells.
pub fn grid(width: Int, height: Int) -> Text {
  across = List.filled_by(height + 1, y => "M0 {y}h{width}")
  down = List.filled_by(width + 1, x => "M{x} 0v{height}")
  (across + down).join("")
}
