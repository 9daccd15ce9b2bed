import ./helpers { Doodle, at, drawn }
import ./panel { Cell, Stroke }

test "strokes and gaps that are one cell wide pass" {
  expect Review.of(drawn("xxxxx ....x xxx.x x...x xxxxx")).passes()
}

test "a thick spot is found in the last row and column" {
  review = Review.of(drawn("x.x. x.xx x.xx"))
  expect review == Review { thick: [at(2, 1)], pockets: [], joins: [], loops: [] }
  expect not review.passes()
}

test "a pocket counts even if it's protected" {
  review = Review.of(drawn("oox oox xxx"))
  expect review == Review { thick: [], pockets: [at(0, 0)], joins: [], loops: [] }
  expect not review.passes()
}

test "the smallest blank panel doesn't pass" { expect not Review.of(Panel(3, 3)).passes() }

test "ink that meets at a corner is a join, whichever way it leans" {
  review = Review.of(drawn("x.x .x. .x."))
  expect review.joins
    == [Join { from: at(0, 0), to: at(1, 1) }, Join { from: at(2, 0), to: at(1, 1) }]
  expect review.thick.is_empty() and review.pockets.is_empty() and not review.passes()
}

test "two strokes that lie side by side are one join, with each of its places" {
  var panel = drawn("x.. x.. x..")
  for y in 0..3 { panel.put(at(1, y), Cell { stroke: Stroke { id: 7 } }) }
  expect gathered_joins(panel, Review.of(panel).joins)
    == [List.filled_by(3, y => Join { from: at(0, y), to: at(1, y) })]
}

test "overlapping blocks are gathered, and those across a stroke aren't" {
  pockets = Review.of(drawn("...x.. ...x.. ...xxx")).pockets
  expect gathered(pockets).map(patch => patch.size) == [4, 1]
}

// The gaps that are left, once a way out has spread from the edge and from each protected gap.
fn trapped_gaps(panel: Panel) -> List<Spot> {
  gaps = panel.spots().filter(it => not panel.is_ink(it))
  var trapped = gaps.filter(
    it => not panel.at(it).is_protected
      and it.x != 0
      and it.y != 0
      and it.x != panel.width - 1
      and it.y != panel.height - 1
  )
  loop {
    free = gaps.filter(it => not trapped.has(it))
    rest = trapped.filter(a => not free.any(b => (a.x - b.x).abs() < 2 and (a.y - b.y).abs() < 2))
    if rest == trapped { return rest }
    trapped = rest
  }
}

test "the loops have just the gaps that have no way out" (doodle: Doodle) {
  panel = each(doodle.panel(), doodle.carved())
  gaps = Review.of(panel).loops.flat_map(found => found.gaps)
  expect gaps.sorted_by(gap => (gap.y, gap.x)) == trapped_gaps(panel)
}

test "there's a join just when two strokes touch or ink meets at a corner" (doodle: Doodle) {
  panel = doodle.panel()
  ink = panel.ink()
  has_join = ink.any(a => ink.any(b => match ((a.x - b.x).abs(), (a.y - b.y).abs()) {
    (0, 1) | (1, 0) => panel.at(a).stroke != panel.at(b).stroke
    (1, 1) => not ink.has(at(a.x, b.y)) and not ink.has(at(b.x, a.y))
    else => false
  }))

  expect Review.of(panel).joins.is_empty() == not has_join
}
