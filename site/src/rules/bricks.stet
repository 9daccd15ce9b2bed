// Counts bricks. Each cell is one square brick: glazed for ink, and plain for a gap.
import ./panel { Panel, Spot }

// Bricks of one kind that are laid side by side.
pub data Run { is_glazed: Bool, length: Size }

// Rows are numbered from 1 at the bottom, and their runs go from left to right.
pub data Row { number: Int, glazed: Int, plain: Int, runs: List<Run> }

pub fn rows(panel: Panel) -> List<Row> {
  claim result.size == panel.height
  claim every i, row in result {
    row.number == i + 1 and describes(row, panel, panel.height - 1 - i)
  }

  List.filled_by(panel.height, i => row_at(panel, panel.height - 1 - i))
}

// Laying the runs in order gives the panel's row `y`, and uses up just the bricks that are counted.
spec fn describes(row: Row, panel: Panel, y: Int) -> Bool {
  wall = laid(row.runs)
  wall.size == panel.width
    and row.glazed == wall.count(it => it)
    and row.glazed + row.plain == panel.width
    and every x in 0..panel.width {
      0 <= y < panel.height and wall[x] == panel.is_ink(Spot { x, y })
    }
}

spec fn laid(runs: [Run]) -> [Bool] {
  last = runs.last() else return []
  laid(runs[..runs.size - 1]) + range_list(0, last.length).map(_ => last.is_glazed)
}

fn row_at(panel: Panel, y: Int) -> Row {
  require 0 <= y < panel.height
  claim result.number == panel.height - y and describes(result, panel, y)

  wall = List.filled_by(panel.width, x => panel.is_ink(Spot { x, y }))
  glazed = wall.count(it => it)
  Row { number: panel.height - y, glazed, plain: panel.width - glazed, runs: runs_of(wall) }
}

fn runs_of(wall: [Bool]) -> List<Run> {
  claim laid(result) == wall

  var runs = List<Run>(), start = 0
  for end in 0..wall.size {
    invariant 0 <= start <= end and laid(runs) == wall[..start]
    invariant every i in start..end {
      wall[i] == wall[start] and i + 1 < wall.size and wall[i + 1] == wall[i]
    }

    if end + 1 < wall.size and wall[end + 1] == wall[end] { continue }
    runs.push(Run { is_glazed: wall[start], length: end + 1 - start })
    start = end + 1
  }

  runs
}
