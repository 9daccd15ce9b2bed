import ./design { Design }
import ./panel { Cell, Panel, Spot, Stroke }
import ./piece { Piece }
import ./sketch
import ./strokes

// Reads a sketch whose rows are set apart by spaces or line breaks.
pub fn drawn(rows: Str) -> Panel {
  sketch.read(rows.replace("\n", " ").split(' ').list().map(row => "{row}"))
    else panic("not a sketch")
}

pub fn shown(panel: Panel) -> Text { sketch.write(panel).join(" ") }

pub fn at(x: Int, y: Int) -> Spot { Spot { x, y } }

pub fn picked_at(design: Design, spots: [Spot]) -> Piece {
  Piece.picked(design, Set.of(spots.filter_map(spot => design.panel.at(spot).stroke?.id)))
}

pub type Coordinate = Int where 0 <= it < 9
pub type SmallSide = Int where 3 <= it <= 9
pub type Mark = Int where 0 <= it < 8

// A small panel for generated tests. It may have any kind of cell anywhere.
pub data Doodle { width: SmallSide, height: SmallSide, marks: List<(Coordinate, Coordinate, Mark)> }

pub fn Doodle.panel(self) -> Panel {
  var panel = Panel(@width, @height)
  for (x, y, mark) in @marks {
    cell = sketch.cell_for("+++#xXo+".bytes[mark]) else panic("not a symbol")
    panel.put(at(x % @width, y % @height), cell)
  }

  strokes.renumber(edit panel)
  panel
}

// A panel of ink with gaps where the marks are, which seldom lacks a loop.
pub fn Doodle.carved(self) -> Panel {
  marked = @panel()
  Panel.filled_by(@width, @height, spot => {
    cell = marked.at(spot)
    if cell.is_ink() {
      Cell {}
    } else if cell.is_protected {
      cell
    } else {
      Cell { stroke: Stroke { id: 0, may_stretch: true } }
    }
  })
}
