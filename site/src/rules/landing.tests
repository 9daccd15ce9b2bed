import ./helpers { Doodle, at, drawn, picked_at, shown }
import ./review { Review }
import ./strokes
import ./turning { Center }

test "the panel grows just enough, on any side, and never shrinks" {
  piece = picked_at(Design(drawn("x... .#+. ....")), [at(1, 1)])
  expect shown(put_down(piece.moved(-3, -2)).panel) == "#+.... ..x... ...... ......"
  expect shown(put_down(piece.moved(2, 2)).panel) == "x.... ..... ..... ...#+"
  expect shown(put_down(piece.moved(1, 1)).panel) == "x... .... ..#+"
}

test "neither ink nor a protected gap lands on ink or a protected gap" {
  piece = picked_at(Design(drawn("xo... ..... x...o")), [at(0, 0)])
  right = each(0, -1, 4, 3)
  expect put_down(piece.moved(right, 2)) fails :on_lettering
  expect clashes(piece.moved(right, 2)) == [if right > 0 { at(4, 2) } else { at(0, 2) }]
}

test "a side may reach 63, and no further" {
  piece = picked_at(Design(drawn("... .x. ...")), [at(1, 1)])
  way = each(-1, 1)
  expect put_down(piece.moved(61 * way, 61 * way)).panel.spots().size == 63 * 63
  expect put_down(piece.moved(62 * way, 0)) fails :too_wide
  expect put_down(piece.moved(0, 62 * way)) fails :too_high
}

test "a stroke that lands against another stays apart from it, until the join is kept" {
  landed = put_down(picked_at(Design(drawn("x.x x.x ...")), [at(0, 0)]).moved(1, 0)).renumbered()
  expect strokes.all(landed.panel).size == 2 and Review.of(landed.panel).joins.size == 2
}

test "copies mayn't overlap, even in the middle cell" {
  design = Design(drawn("xx..x ....x ..... x.... x..xx"), is_fourfold: true)
  expect put_down(picked_at(design, [at(0, 0)]).moved(1, 2)) fails :copies_overlap
  bar = picked_at(Design(drawn(".xxx. x...x x...x x...x .xxx."), is_fourfold: true), [at(1, 0)])
  expect put_down(bar.moved(0, 1)) fails :copies_overlap
}

test "the copies of a design with an even side land alike" {
  design = Design(drawn(".x.. ...x x... ..x."), is_fourfold: true)
  landed = put_down(picked_at(design, [at(1, 0)]).moved(0, -1))
  expect shown(landed.panel) == "..x... ...... .....x x..... ...... ...x.." and landed.is_fourfold
}

// A slow model, written from the ticket. Each cell of lettering is in a list, with a name that it
// shares with the rest of its stroke.
data Mark { x: Int, y: Int, cell: Cell, name: Text }

fn marks_of(panel: Panel) -> List<Mark> {
  panel.spots().filter(spot => panel.at(spot) != Cell {}).map(spot => {
    Mark { x: spot.x, y: spot.y, cell: panel.at(spot), name: "{panel.at(spot).stroke?.id else -1}" }
  })
}

fn is_taken(mark: Mark, all: [Mark], names: [Text]) -> Bool {
  if mark.cell.is_ink() { return names.has(mark.name) }
  near =
    all.filter(it => it.cell.is_ink() and max((it.x - mark.x).abs(), (it.y - mark.y).abs()) == 1)
  not near.is_empty() and near.all(it => names.has(it.name))
}

fn with_copies(marks: [Mark], design: Design) -> List<Mark> {
  var all = marks.list(), next = marks.list()
  for _ in 0..if design.is_fourfold { 3 } else { 0 } {
    next =
      next.map(it => Mark { ..it, x: design.panel.width - 1 - it.y, y: it.x, name: "{it.name}'" })
    all += next
  }

  all
}

fn has_two_in_one_cell(marks: [Mark]) -> Bool {
  Set.of(marks.map(it => (it.x, it.y))).size < marks.size
}

type Shift = Int where -9 <= it <= 9
type Step = move(Shift, Shift) | turn
type Steps = List<Step> where it.size <= 4

fn after(marks: [Mark], step: Step) -> List<Mark> {
  if step is :move(right, down) {
    return marks.map(it => Mark { ..it, x: it.x + right, y: it.y + down })
  }

  turned = marks.map(it => Mark { ..it, x: -it.y, y: it.x })
  right = (marks.map(it => it.x).min() else 0) - (turned.map(it => it.x).min() else 0)
  down = (marks.map(it => it.y).min() else 0) - (turned.map(it => it.y).min() else 0)
  turned.map(it => Mark { ..it, x: it.x + right, y: it.y + down })
}

// It's none if the piece is refused.
fn modeled(design: Design, names: [Text], steps: [Step]) -> Panel? {
  all = marks_of(design.panel)
  var held = all.filter(mark => is_taken(mark, all, names))
  lifted = with_copies(held, design)
  for step in steps { held = after(held, step) }

  staying = all.filter(mark => not lifted.any(it => (it.x, it.y) == (mark.x, mark.y)))
  laid = staying + with_copies(held, design)
  if has_two_in_one_cell(lifted) or has_two_in_one_cell(laid) { return none }
  xs = laid.map(it => it.x) + [0, design.panel.width - 1]
  ys = laid.map(it => it.y) + [0, design.panel.height - 1]
  (left, top) = (try xs.min(), try ys.min())
  var panel = Panel(try Side.of(try xs.max() - left + 1), try Side.of(try ys.max() - top + 1))
  for mark in laid {
    id = try laid.find_where(it => it.name == mark.name)
    panel.put(at(mark.x - left, mark.y - top), mark.cell.numbered(id))
  }

  strokes.renumber(edit panel)
  panel
}

test "picking, moving, turning and putting down agree with a plain model" (
  doodle: Doodle,
  is_linked: Bool,
  picks: (u8, u8),
  steps: Steps,
) {
  word = doodle.panel()
  design = if is_linked {
    (Design.around(word, Center { x: -1, y: 0 }) else panic("the copies overlap")).renumbered()
  } else {
    Design(word)
  }

  count = strokes.all(design.panel).size
  if count == 0 { return }
  ids = [picks.0 % count, picks.1 % count]
  var piece = Piece.picked(design, Set.of(ids))
  for step in steps {
    piece = if step is :move(right, down) { piece.moved(right, down) } else { piece.turned() }
  }

  if modeled(design, ids.map(id => "{id}"), steps) is some(expected) {
    landed = put_down(piece).renumbered()
    expect landed.panel == expected and landed.is_fourfold == is_linked
  } else {
    expect put_down(piece) fails _
  }
}
