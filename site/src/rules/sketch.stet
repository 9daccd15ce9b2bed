// A sketch is a panel written as text, with a line for each row and a symbol for each cell.
import ./panel { Cell, Panel, Side, Spot, Stroke }
import ./strokes

table Symbol         | mark: u8 | is_ink: Bool | may_stretch: Bool | is_protected: Bool {
  gap                | '.'      | false        | false             | false
  protected_gap      | 'o'      | false        | false             | true
  fixed              | 'x'      | true         | false             | false
  protected_fixed    | 'X'      | true         | false             | true
  stretchy           | '+'      | true         | true              | false
  protected_stretchy | '#'      | true         | true              | true
}

fn Symbol.cell(self) -> Cell {
  stroke: Stroke? = if @is_ink { Stroke { id: 0, may_stretch: @may_stretch } } else { none }
  Cell { stroke, is_protected: @is_protected }
}

pub fn cell_for(mark: u8) -> Cell? {
  Symbol.all.first_where(symbol => symbol.mark == mark)?.cell()
}

fn mark_for(cell: Cell) -> u8 {
  unnumbered = cell.numbered(0)
  symbol = Symbol.all.first_where(it => it.cell() == unnumbered) else panic("a cell has no symbol")
  symbol.mark
}

// Ink that touches is read as one stroke, unless only part of it may stretch.
pub fn read(lines: [Text]) -> Panel? {
  width = try Side.of((try lines.first()).size)
  var panel = Panel(width, try Side.of(lines.size))
  for y, line in lines {
    if line.size != width { return none }
    for x, mark in line.bytes { panel.put(Spot { x, y }, try cell_for(mark)) }
  }

  strokes.renumber(edit panel)
  panel
}

pub fn write(panel: Panel) -> List<Text> {
  List.filled_by(panel.height, y => {
    var line = ""
    for x in 0..panel.width { line.push_char(Char(mark_for(panel.at(Spot { x, y })))) }
    line
  })
}
