part of review

// The numbers of the two cells' strokes, with the lower first.
spec fn pair_at(panel: Panel, a: Spot, b: Spot) -> (Int, Int) {
  (one, other) = (panel.at(a).stroke?.id else 0, panel.at(b).stroke?.id else 0)
  (min(one, other), max(one, other))
}

spec fn are_filed(panel: Panel, joins: Map<(Int, Int), Join>) -> Bool {
  every pair, join in joins {
    meet_at_side(panel, join.from, join.to) and pair == pair_at(panel, join.from, join.to)
  }
}

// Any join to the right of this cell or below it has been filed.
spec fn is_looked_at(panel: Panel, joins: Map<(Int, Int), Join>, from: Spot) -> Bool {
  every to: Spot {
    if meet_at_side(panel, from, to) and from.x <= to.x and from.y <= to.y {
      joins.has(pair_at(panel, from, to))
    }
  }
}
