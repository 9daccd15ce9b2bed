import ./helpers { at, drawn, picked_at, shown }

test "a piece takes the protected gaps that touch its ink and no other" {
  design = Design(drawn("o..... .Xo#.. .x...o o....."))
  one = picked_at(design, [at(1, 1)])
  expect shown(one.sheet) == "o..... .X.... .x.... o....."
  expect shown(one.rest.panel) == "...... ..o#.. .....o ......"
  both = picked_at(design, [at(1, 1), at(3, 1)])
  expect shown(both.rest.panel) == "...... ...... .....o ......"
}

test "a box picks the strokes that are wholly inside it, whichever way it's drawn" {
  panel = drawn("xx.+ ...+ x..+")
  (from, to) = each((at(-1, -1), at(3, 1)), (at(3, 0), at(0, 1)))
  picked = picking.strokes_within(panel, Bounds.between(from, to))
  expect shown(picking.cells(panel, picked)) == "xx.. .... ...."
}

test "in a linked design a piece leaves all four copies" {
  design = Design(drawn("xx..x ....x ..+.. x.... x..xx"), is_fourfold: true)
  piece = picked_at(design, [at(0, 0)])
  expect piece.spots() == [at(0, 0), at(1, 0)] and not piece.has_own_copy
  expect shown(piece.rest.panel) == "..... ..... ..+.. ..... ....." and piece.rest.is_fourfold
  expect picked_at(design, [at(0, 0), each(at(4, 0), at(4, 4), at(0, 4), at(2, 2))]).has_own_copy
}

test "a piece turns clockwise, and keeps the top left corner of its ink and gaps" {
  design = Design(drawn("...... .o.... ..X... ..Xx.. ..x..."))
  piece = picked_at(design, [at(2, 2)]).turned()
  expect shown(Panel.filled_by(6, 4, spot => piece.at(spot))) == "...... ....o. .xXX.. ..x..."
  expect piece.is_floating
}

test "a piece is the same after four turns, however far past an edge it is" {
  start = picked_at(Design(drawn("..+ .#+ ... x..")), [at(2, 0)]).moved(-70, 80)
  expect start.spots() == [at(-68, 80), at(-69, 81), at(-68, 81)]
  expect start.turned().turned().turned().turned() == start
}

test "a word is added flush right, one row under the lowest ink or protected gap, or at the top" {
  (rows, top) = each(("x... .... ....", 2), ("x... .... .o..", 4), (".... .... ....", 0))
  piece = Piece.added(Design(drawn(rows)), drawn("...... +...#. ....o."))
  expect piece.spots() == [at(-1, top), at(3, top), at(3, top + 1)]
}
