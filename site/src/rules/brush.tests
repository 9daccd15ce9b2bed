import ./helpers { Coordinate, Doodle, at, drawn, shown }
import ./review { Review }
import ./strokes
import ./turning

fn stroke(edit design: Design, tool: Tool, from: Spot, to: Spot) {
  var drag = Drag(design, tool, from)
  drag.move_to(to)
  design = drag.draft.renumbered()
}

fn after(rows: Str, tool: Tool, from: Spot, to: Spot) -> Design {
  var design = Design(drawn(rows))
  stroke(edit design, tool, from, to)
  design
}

test "a slanting drag paints cells that share sides" {
  expect shown(after("... ... ...", :ink, at(0, 0), at(2, 2)).panel) == "xx. .xx ..x"
}

test "a drag goes on from where it last was" {
  var drag = Drag(Design(Panel(3, 3)), :ink, at(0, 0))
  for spot in [at(2, 0), at(2, 2), at(0, 2)] { drag.move_to(spot) }
  expect shown(drag.draft.panel) == "xxx ..x xxx"
}

test "a drag that leaves the panel paints only what's inside it" {
  expect shown(after("... ... ...", :ink, at(1, 1), at(6, 1)).panel) == "... .xx ..."
}

test "ink that begins beside a stroke continues it" {
  design = after("+.. ... ...", :ink, at(1, 0), at(2, 0))
  expect shown(design.panel) == "+++ ... ..." and strokes.all(design.panel).size == 1
}

test "ink that begins on a stroke continues that one, and not one beside it" {
  expect shown(after("x.. +.. ...", :ink, at(0, 1), at(2, 1)).panel) == "x.. +++ ..."
}

test "running into another stroke is a join until it's kept" {
  var design = after("... ... +++", :ink, at(1, 0), at(1, 1))
  joins = Review.of(design.panel).joins
  expect joins == [Join { from: at(1, 1), to: at(1, 2) }]
  keep_join(edit design, joins[0])
  expect Review.of(design.panel).joins.is_empty()
  expect shown(design.panel) == ".x. .x. xxx"
}

test "a kept join may stretch only if both strokes could" {
  (rows, painted) = each(
    ("+.+ ... ...", "+++ ... ..."),
    ("+.x ... ...", "++x ... ..."),
    ("x.+ ... ...", "xx+ ... ..."),
  )

  var design = after(rows, :ink, at(0, 0), at(1, 0))
  expect shown(design.panel) == painted and Review.of(design.panel).joins.size == 1
  keep_join(edit design, Review.of(design.panel).joins[0])
  expect shown(design.panel) == if rows.contains("x") { "xxx ... ..." } else { painted }
}

test "keeping one join leaves the others" {
  var three = Design(drawn("x#x ... ..+"))
  keep_join(edit three, Join { from: at(0, 0), to: at(1, 0) })
  expect shown(three.panel) == "xXx ... ..+"
  expect Review.of(three.panel).joins == [Join { from: at(1, 0), to: at(2, 0) }]
}

test "keeping a join approves just the places that were shown with it" (doodle: Doodle) {
  panel = doodle.panel()
  joins = Review.of(panel).joins
  for places in review.gathered_joins(panel, joins) {
    if places[0].is_at_corner() { continue }
    var design = Design(panel)
    keep_join(edit design, places[0])
    expect Review.of(design.panel).joins == joins.filter(join => not places.has(join))
  }
}

test "a stroke that's cut in two can be allowed to stretch by halves" {
  var design = after("xxx ... ...", :erase, at(1, 0), at(1, 0))
  stroke(edit design, :stretch, at(2, 0), at(2, 0))
  expect shown(design.panel) == "x.+ ... ..."
}

test "letting every stroke stretch leaves the protection as it was" {
  var design = Design(drawn("xX.X .... +.ox"))
  let_all_stretch(edit design)
  expect shown(design.panel) == "+#.# .... +.o+"
}

test "the first cell decides whether a drag sets marks or clears them" {
  expect shown(after("xX. ... ...", :protect, at(0, 0), at(2, 0)).panel) == "XXo ... ..."
  expect shown(after("Xxo ... ...", :protect, at(0, 0), at(2, 0)).panel) == "xx. ... ..."
  expect shown(after("+.x #.x ...", :stretch, at(0, 0), at(2, 0)).panel) == "x.x X.x ..."
}

test "a cell that's changed by hand loses its protection, and others keep theirs" {
  expect shown(after("Xo. ... ...", :ink, at(0, 0), at(1, 0)).panel) == "Xx. ... ..."
  expect shown(after("Xo. ... ...", :erase, at(0, 0), at(1, 0)).panel) == ".o. ... ..."
}

test "a drag along a row does its tool's work there, and changes nothing else" (
  doodle: Doodle,
  tool: Tool,
  start: (Coordinate, Coordinate),
  end: Coordinate,
) {
  before = doodle.panel()
  from = at(start.0 % before.width, start.1 % before.height)
  var drag = Drag(Design(before), tool, from)
  drag.move_to(at(end, from.y))
  swept =
    before.spots().filter(it => it.y == from.y and min(from.x, end) <= it.x <= max(from.x, end))
  for spot in before.spots() {
    (was, now) = (before.at(spot), drag.draft.panel.at(spot))
    is_stroke_swept = was.is_ink() and swept.any(it => before.at(it).stroke == was.stroke)
    match tool {
      :ink if swept.has(spot) and not was.is_ink() => expect now.is_ink() and not now.is_protected
      :erase if swept.has(spot) and was.is_ink() => expect now == Cell {}
      :protect if swept.has(spot) => expect now
        == Cell { ..was, is_protected: not before.at(from).is_protected }
      :stretch if is_stroke_swept => {
        may_stretch = before.at(from).stroke?.may_stretch != true
        expect now == Cell { ..was, stroke: was.stroke.map(it => Stroke { ..it, may_stretch }) }
      }
      else => expect now == was
    }
  }
}

test "a fourfold design is painted in all four copies, turned and not mirrored" {
  var design = Design(Panel(5, 5), is_fourfold: true)
  stroke(edit design, :ink, at(0, 0), at(2, 0))
  expect shown(design.panel) == "xxx.x ....x x...x x.... x.xxx"
  expect strokes.all(design.panel).size == 4
}

test "the middle cell of a fourfold design belongs to no one copy" {
  var design = Design(Panel(5, 5), is_fourfold: true)
  stroke(edit design, :ink, at(2, 0), at(2, 2))
  stroke(edit design, :stretch, at(2, 2), at(2, 2))
  expect shown(design.panel) == "..x.. ..x.. xx+xx ..x.. ..x.."
  keep_join(edit design, Review.of(design.panel).joins[0])
  expect strokes.all(design.panel).size == 1
}

type Edit = drag(Tool, Coordinate, Coordinate, Coordinate, Coordinate) | keep_first_join | free_all

test "no edit makes the four copies differ" (edits: List<Edit>) {
  var design = Design(Panel(7, 7), is_fourfold: true)
  for change in edits {
    match change {
      :drag(tool, x, y, to_x, to_y) => stroke(edit design, tool, at(x % 7, y % 7), at(to_x, to_y))
      :keep_first_join => if Review.of(design.panel).joins.first() is some(join) {
        keep_join(edit design, join)
      }
      :free_all => let_all_stretch(edit design)
    }

    expect turning.is_fourfold(design.panel)
  }
}

test "reserving protects gaps, and neither ink nor anything beyond the edge" {
  var design = Design(drawn("x.o +.. X.."))
  reserve(edit design, [at(0, 0), at(1, 0), at(2, 0), at(3, 0), at(0, 1), at(0, 2)])
  expect shown(design.panel) == "xoo +.. X.."
}

test "reserving a pocket ends it, and protects just its cells and their copies" (
  doodle: Doodle,
  is_linked: Bool,
  choice: u8,
) {
  word = doodle.panel()
  before = if is_linked {
    Design.around(word, turning.snug_center(word) else return) else panic("a snug center fits")
  } else {
    Design(word)
  }

  pockets = review.gathered(Review.of(before.panel).pockets)
  if pockets.is_empty() { return }
  pocket = pockets[choice % pockets.size]
  var design = copy before
  reserve(edit design, review.cells_of(pocket))
  wanted = Set.of(pocket.flat_map(it => review.block_cells(it)).flat_map(it => before.copies(it)))
  for spot in before.panel.spots() {
    expect design.panel.at(spot)
      == if wanted.has(spot) { Cell { is_protected: true } } else { before.panel.at(spot) }
  }

  reserved = Review.of(design.panel).reserved
  expect design.is_fourfold == is_linked and pocket.all(block => reserved.has(block))
}
