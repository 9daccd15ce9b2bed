import ./bounds { Bounds }
import ./helpers { Coordinate, Doodle, at, drawn }
import ./panel { Cell, Stroke }
import ./sketch

test "strokes and gaps that are one cell wide pass" {
  expect Review.of(drawn("xxxxx ....x xxx.x x...x xxxxx")).passes()
}

test "a thick spot is found in the last row and column" {
  review = Review.of(drawn("x.x. x.xx x.xx"))
  expect review == Review { thick: [at(2, 1)], pockets: [], reserved: [], joins: [], loops: [] }
  expect not review.passes()
}

test "a block of protected gaps is reserved, and still keeps a design from passing" {
  review = Review.of(drawn("oox oox xxx"))
  expect review == Review { thick: [], pockets: [], reserved: [at(0, 0)], joins: [], loops: [] }
  expect not review.passes()
}

test "one unprotected gap makes a block a pocket" {
  review = Review.of(drawn(each(".ox oox xxx", "o.x oox xxx", "oox .ox xxx", "oox o.x xxx")))
  expect review == Review { thick: [], pockets: [at(0, 0)], reserved: [], joins: [], loops: [] }
}

test "a thick spot counts even if it's protected" {
  review = Review.of(drawn("XoX XoX XXX XX."))
  expect review == Review { thick: [at(0, 2)], pockets: [], reserved: [], joins: [], loops: [] }
}

test "a reserved block may split a pocket" {
  expect gathered(pocket_blocks(drawn("..oo.. ..oo.. xxxxxx")))
    == [[at(0, 0), at(1, 0)], [at(3, 0), at(4, 0)]]
}

// Protects the gaps that are inside a box.
fn with_protected_gaps(panel: Panel, box: Bounds) -> Panel {
  Panel.filled_by(panel.width, panel.height, spot => {
    if box.has(spot) and not panel.is_ink(spot) {
      Cell { is_protected: true }
    } else {
      panel.at(spot)
    }
  })
}

test "the empty blocks are reserved or in pockets, just as their sketch says" (
  doodle: Doodle,
  from: (Coordinate, Coordinate),
  to: (Coordinate, Coordinate),
) {
  panel = with_protected_gaps(doodle.panel(), Bounds.between(at(from.0, from.1), at(to.0, to.1)))
  rows = sketch.write(panel)
  var pockets = List<Spot>(), reserved = List<Spot>()
  for y in 0..panel.height - 1 {
    for x in 0..panel.width - 1 {
      symbols = "{rows[y][x..x + 2]}{rows[y + 1][x..x + 2]}"
      if symbols == "oooo" {
        reserved.push(at(x, y))
      } else if symbols.bytes.all(it => it is '.' | 'o') {
        pockets.push(at(x, y))
      }
    }
  }

  review = Review.of(panel)
  expect review.pockets == pockets and review.reserved == reserved
  expect pocket_blocks(panel) == pockets
}

test "the smallest blank panel doesn't pass" { expect not Review.of(Panel(3, 3)).passes() }

test "ink that meets at a corner is a join, whichever way it leans" {
  review = Review.of(drawn("x.x .x. .x."))
  expect review.joins
    == [Join { from: at(0, 0), to: at(1, 1) }, Join { from: at(2, 0), to: at(1, 1) }]
  expect review.thick.is_empty() and review.pockets.is_empty() and not review.passes()
}

test "two strokes that lie side by side are one join, with each of its places" {
  var panel = drawn("x.. x.. x..")
  for y in 0..3 { panel.put(at(1, y), Cell { stroke: Stroke { id: 7 } }) }
  expect gathered_joins(panel, Review.of(panel).joins)
    == [List.filled_by(3, y => Join { from: at(0, y), to: at(1, y) })]
}

test "overlapping blocks are gathered, and those across a stroke aren't" {
  pockets = Review.of(drawn("...x.. ...x.. ...xxx")).pockets
  expect gathered(pockets).map(patch => patch.size) == [4, 1]
}

// The gaps that are left, once a way out has spread from the edge and from each protected gap.
fn trapped_gaps(panel: Panel) -> List<Spot> {
  gaps = panel.spots().filter(it => not panel.is_ink(it))
  var trapped = gaps.filter(
    it => not panel.at(it).is_protected
      and it.x != 0
      and it.y != 0
      and it.x != panel.width - 1
      and it.y != panel.height - 1
  )
  loop {
    free = gaps.filter(it => not trapped.has(it))
    rest = trapped.filter(a => not free.any(b => (a.x - b.x).abs() < 2 and (a.y - b.y).abs() < 2))
    if rest == trapped { return rest }
    trapped = rest
  }
}

test "the loops have just the gaps that have no way out" (doodle: Doodle) {
  panel = each(doodle.panel(), doodle.carved())
  gaps = Review.of(panel).loops.flat_map(found => found.gaps)
  expect gaps.sorted_by(gap => (gap.y, gap.x)) == trapped_gaps(panel)
}

test "there's a join just when two strokes touch or ink meets at a corner" (doodle: Doodle) {
  panel = doodle.panel()
  ink = panel.ink()
  has_join = ink.any(a => ink.any(b => match ((a.x - b.x).abs(), (a.y - b.y).abs()) {
    (0, 1) | (1, 0) => panel.at(a).stroke != panel.at(b).stroke
    (1, 1) => not ink.has(at(a.x, b.y)) and not ink.has(at(b.x, a.y))
    else => false
  }))

  expect Review.of(panel).joins.is_empty() == not has_join
}
