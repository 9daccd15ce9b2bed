// A sketch is a panel written as text, with a line for each row and a symbol for each cell.
import ./panel { Cell, Panel, Side, Spot, Stroke }
import ./strokes

table Symbol         | mark: u8 | is_ink: Bool | may_stretch: Bool | is_protected: Bool {
  gap                | '.'      | false        | false             | false
  protected_gap      | 'o'      | false        | false             | true
  fixed              | 'x'      | true         | false             | false
  protected_fixed    | 'X'      | true         | false             | true
  stretchy           | '+'      | true         | true              | false
  protected_stretchy | '#'      | true         | true              | true
}

fn Symbol.cell(self) -> Cell {
  stroke: Stroke? = if @is_ink { Stroke { id: 0, may_stretch: @may_stretch } } else { none }
  Cell { stroke, is_protected: @is_protected }
}

pub fn cell_for(mark: u8) -> Cell? {
  claim if result is some(cell) { stands_for(mark, cell) }
  claim every cell: Cell {
    if stands_for(mark, cell) { result is not none }
  }

  Symbol.all.first_where(symbol => symbol.mark == mark)?.cell()
}

fn mark_for(cell: Cell) -> u8 {
  claim stands_for(result, cell)

  unnumbered = cell.numbered(0)
  symbol = Symbol.all.first_where(it => it.cell() == unnumbered) else panic("a cell has no symbol")
  symbol.mark
}

// Ink that touches is read as one stroke, unless only part of it may stretch.
pub fn read(lines: [Text]) -> Panel? {
  claim if result is some(found) { depicts(lines, found) }
  claim every drawn: Panel {
    if depicts(lines, drawn) { result is some(found) and found.looks_like(drawn) }
  }

  width = try Side.of((try lines.first()).size)
  var panel = Panel(width, try Side.of(lines.size))
  for y, line in lines {
    invariant every row in 0..y { lines[row].size == width }

    if line.size != width { return none }
    for x, mark in line.bytes {
      invariant panel.width == width and is_read_up_to(lines, panel, x, y)

      panel.put(Spot { x, y }, try cell_for(mark))
    }
  }

  strokes.renumber(edit panel)
  panel
}

pub fn write(panel: Panel) -> List<Text> {
  claim depicts(result, panel)

  var lines = List<Text>()
  for y in 0..panel.height { lines.push(write_row(panel, y)) }

  lines
}

fn write_row(panel: Panel, y: Int) -> Text {
  claim depicts_row(result, panel, y)

  var line = ""
  for x in 0..panel.width {
    invariant line.size == x and every i in 0..x { stands_for(line[i], panel.at(Spot { x: i, y })) }

    line.push_char(Char(mark_for(panel.at(Spot { x, y }))))
  }

  line
}

pub spec fn depicts(lines: [Text], panel: Panel) -> Bool {
  lines.size == panel.height
    and (every line in lines { line.size == panel.width })
    and every spot: Spot {
      if panel.has(spot) { depicts_cell(lines, panel, spot) }
    }
}

spec fn depicts_row(line: Str, panel: Panel, y: Int) -> Bool {
  line.size == panel.width and every spot: Spot {
    if panel.has(spot) and spot.y == y { stands_for(line[spot.x], panel.at(spot)) }
  }
}

spec fn depicts_cell(lines: [Text], panel: Panel, spot: Spot) -> Bool {
  0 <= spot.y < lines.size
    and 0 <= spot.x < lines[spot.y].size
    and stands_for(lines[spot.y][spot.x], panel.at(spot))
}

spec fn is_read_up_to(lines: [Text], panel: Panel, x: Int, y: Int) -> Bool {
  lines.size == panel.height and every spot: Spot {
    if panel.has(spot) and (spot.y < y or (spot.y == y and spot.x < x)) {
      depicts_cell(lines, panel, spot)
    }
  }
}

// These symbols are in people's files, so they mustn't change.
spec fn stands_for(mark: u8, cell: Cell) -> Bool {
  mark == match cell.stroke?.may_stretch {
    none => if cell.is_protected { 'o' } else { '.' }
    some(false) => if cell.is_protected { 'X' } else { 'x' }
    some(true) => if cell.is_protected { '#' } else { '+' }
  }
}
