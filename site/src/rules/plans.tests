import ./helpers { Doodle, at, drawn, shown }
import ./lettering
import ./review { Review }
import ./strokes
import ./turning { Center }

fn rosette_of(word: Panel) -> Design {
  center = turning.snug_center(word) else panic("no center")
  Design(turning.rosette(word, center), is_fourfold: true)
}

// The panel once all of a plan is accepted.
fn filled(design: Design, plan: Plan) -> Panel { accept(design, plan.extensions).panel }

test "a stroke is stretched from its end, into the only place that it can go" {
  design = Design(drawn("+.... #.... #####"))
  plan = Plan.of(design, each(Style.all), 0)
  expect shown(filled(design, plan)) == "+++++ #.... #####"
  expect plan.extensions.map(it => it.root) == [at(0, 0)] and plan.pockets_left == 0
}

test "an end is preferred to a branch" {
  plan = Plan.of(Design(drawn("+.... #.... ##+#+")), :long_lines, 0)
  expect plan.clutter == 0 and plan.pockets_left == 0
}

test "nothing is suggested for fixed strokes, or for a design with no pockets" {
  expect Plan.of(Design(drawn("x.... x.... xxxxx")), :shared, 0).extensions.is_empty()
  expect Plan.of(Design(drawn("... +++ ...")), :shared, 0).extensions.is_empty()
}

test "a pocket behind protected gaps is left, and counted" {
  design = Design(drawn("+..o. #..o. #####"))
  plan = Plan.of(design, :shared, 0)
  expect shown(filled(design, plan)) == "+++o. #..o. #####" and plan.pockets_left == 1
}

test "a reserved block isn't among those that a plan leaves" {
  design = Design(drawn("+..oo #..oo #####"))
  plan = Plan.of(design, :shared, 0)
  expect shown(filled(design, plan)) == "+++oo #..oo #####" and plan.pockets_left == 0
}

test "words are filled until they pass, alone and turned" {
  word = lettering.set(each("سلام", "علم", "نور", "بركة", "حكمة", "سمرقند"), has_dots: false)
  design = each(Design(word), rosette_of(word))
  expect Review.of(filled(design, Plan.of(design, each(Style.all), 0))).passes()
}

// Each ring of ink adds a link between neighbors without adding a cell or taking away a piece.
fn count_rings(panel: Panel) -> Int {
  ink = panel.ink()
  links = ink.sum(spot => [spot.step(:right), spot.step(:down)].count(it => panel.is_ink(it)))
  links - ink.size + count_pieces(panel)
}

fn count_pieces(panel: Panel) -> Int { strokes.patches(panel.ink(), :side, (_, _) => true).size }

fn expect_fair(before: Panel, after: Panel) {
  expect count_pieces(after) == count_pieces(before) and count_rings(after) == count_rings(before)
  expect before.spots().all(spot => before.at(spot).is_blank() or after.at(spot) == before.at(spot))
  expect Review.of(after).joins == Review.of(before).joins
  expect Review.of(after).loops.size == Review.of(before).loops.size
  expect Review.of(after).pockets.size < Review.of(before).pockets.size
}

test "each extension helps by itself, and so does the whole plan" (doodle: Doodle, style: Style) {
  design = Design(doodle.panel())
  plan = Plan.of(design, style, 0)
  for extension in plan.extensions { expect_fair(design.panel, accept(design, [extension]).panel) }

  // The page gives this number as the cells that a plan adds.
  expect cells(plan.extensions).size == filled(design, plan).ink().size - design.panel.ink().size
  if plan.extensions.size > 0 { expect_fair(design.panel, filled(design, plan)) }
}

test "a fourfold design stays fourfold" (doodle: Doodle, style: Style, x: i8, y: i8) {
  panel = turning.rosette(doodle.panel(), Center { x: x % 6, y: y % 6 }) catch _ { return }
  design = Design(panel, is_fourfold: true)
  for extension in Plan.of(design, style, 0).extensions {
    expect turning.is_fourfold(accept(design, [extension]).panel)
  }
}

test "a stroke on the lattice fills any open panel" (x: u8, y: u8, style: Style) {
  var panel = Panel(9, 7)
  panel.put(at(x % 5 * 2, y % 4 * 2), drawn("+.. ... ...").at(at(0, 0)))
  design = Design(panel)
  expect Review.of(filled(design, Plan.of(design, style, 0))).passes()
}

test "the four copies of a cell have one extension between them" {
  design = rosette_of(lettering.set("سمرقند", has_dots: true))
  roots = Plan.of(design, each(Style.all), 0).extensions.flat_map(it => design.copies(it.root))
  expect Set.of(roots).size == roots.size
}

test "no stub is put on the edge, where it would fill nothing" {
  design = Design(drawn("....... .##+... ......."))
  plan = Plan.of(design, each(Style.all), 0)
  expect filled(design, plan).ink().all(spot => spot.y == 1 or spot.x >= 5)
}
