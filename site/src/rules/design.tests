import ./brush { Drag, Tool }
import ./helpers { Coordinate, Doodle, SmallSide, at, drawn, shown }
import ./plans { Plan }
import ./review { Review }
import ./search { Style }

fn moved(rows: Str, edge: Direction, cells: Int) -> Text? {
  Design(drawn(rows)).with_edge_moved(edge, cells).map(it => shown(it.panel))
}

test "each edge moves by itself" {
  expect moved("x.. .o. ...", :up, 1) == "... x.. .o. ..."
  expect moved("x.. .o. ...", :down, 1) == "x.. .o. ... ..."
  expect moved("x.. .o. ...", :left, 1) == ".x.. ..o. ...."
  expect moved("x... .o.. ....", :right, -1) == "x.. .o. ..."
}

test "an edge doesn't cut ink or a protected gap, or pass the limits on size" {
  expect moved("x... .... ....", :left, -1) is none
  expect moved("...o .... ....", :right, -1) is none
  expect moved("... ... ...", :up, -1) is none
  expect Design(Panel(63, 3)).with_edge_moved(:left, 1) is none
}

test "a fourfold design grows on every side" {
  design = Design(drawn("... .x. ..."), is_fourfold: true)
  expect design.with_edge_moved(:up, 1)?.panel == drawn("..... ..... ..x.. ..... .....")
}

test "trimming keeps the marks, and at least three cells each way" {
  expect shown(Design(drawn("...... .x..o. ...... ......")).trimmed().panel) == ".... x..o ...."
  expect Design(Panel(5, 7)).trimmed().panel == Panel(5, 7)
}

test "a fourfold design is trimmed evenly, even if its center is between cells" {
  design = Design(drawn("...... ...... ..xx.. ..xx.. ...... ......"), is_fourfold: true)
  expect shown(design.trimmed().panel) == ".... .xx. .xx. ...."
}

test "trimming leaves no blank edge on a side that could be shorter" (doodle: Doodle) {
  if doodle.marks.is_empty() { return }
  panel = Design(doodle.panel()).trimmed().panel
  marked = panel.spots().filter(spot => not panel.at(spot).is_blank())
  (xs, ys) = (marked.map(spot => spot.x), marked.map(spot => spot.y))
  expect panel.width == 3 or (xs.has(0) and xs.has(panel.width - 1))
  expect panel.height == 3 or (ys.has(0) and ys.has(panel.height - 1))
}

test "trimming twice changes nothing more" (doodle: Doodle) {
  once = Design(doodle.panel()).trimmed()
  expect once.trimmed() == once
}

test "a saved design reads back" (doodle: Doodle) {
  design = Design(doodle.panel())
  expect json.try_decode<Design>(json.encode(design)) == design
}

test "a saved design that doesn't add up is refused" {
  rows: List<Text> = ["x..", "...", "..."]
  expect Design.from_stand_in(Saved { rows, stroke_ids: [Int.max_value()] })?.panel
    == drawn("x.. ... ...")
  expect Design.from_stand_in(Saved { rows, stroke_ids: [] }) is none
}

test "saved copies that look different are unlinked, even on a panel that isn't square" {
  panel = drawn(each("x.. ... ...", "x... .... ...."))
  saved = Saved { rows: sketch.write(panel), stroke_ids: [0], is_fourfold: true }
  expect Design.from_stand_in(saved) == Design(panel)
}

test "saved copies stay linked only if their strokes are alike" {
  rows: List<Text> = ["xx..x", "....x", ".....", "x....", "x..xx"]
  (stroke_ids, is_linked) = each(
    ([0, 1, 2, 2, 3, 4, 4, 3], false),
    ([0, 0, 1, 1, 2, 2, 3, 4], false),
    ([0, 0, 1, 1, 2, 2, 3, 3], true),
    ([0, 1, 2, 3, 4, 5, 6, 7], true),
    ([0, 0, 0, 0, 0, 0, 1, 1], true),
  )

  saved = Saved { rows, stroke_ids, is_fourfold: true }
  expect Design.from_stand_in(saved)?.is_fourfold == is_linked
}

test "a design that the first version saved is read, and written the same" {
  text = `{"rows":["xX.o","#+..","...+"],"stroke_ids":[0,1,2,2,3],"is_fourfold":false}`
  design = json.decode<Design>(text)
  expect shown(design.panel) == "xX.o #+.. ...+" and strokes.all(design.panel).size == 4
  expect json.encode(design) == text
}

type Step =
  | drag(Tool, Coordinate, Coordinate, Coordinate, Coordinate)
  | dab(Coordinate, Coordinate)
  | keep(u8)
  | free_all
  | accept(Style, picks: u8)
  | rotate
  | move_edge(Direction, is_outward: Bool)
  | trim

type Steps = List<Step> where it.size <= 16

fn after(take design: Design, step: Step) -> Design {
  (width, height) = (design.panel.width, design.panel.height)
  match step {
    :drag(tool, x, y, to_x, to_y) => {
      var drag = Drag(design, tool, at(x % width, y % height))
      drag.move_to(at(to_x - 1, to_y - 1))
      design = drag.draft
    }
    :dab(x, y) => design = Drag(design, :ink, at(x % width, y % height)).draft
    :keep(which) => {
      joins = Review.of(design.panel).joins.filter(join => not join.is_at_corner())
      if joins.size > 0 { brush.keep_join(edit design, joins[which % joins.size]) }
    }
    :free_all => brush.let_all_stretch(edit design)
    :accept(style, picks) => {
      var picked = List<search.Extension>()
      for i, extension in Plan.of(design, style, 0).extensions {
        if (picks >> (i % 8)) % 2 == 0 { picked.push(extension) }
      }

      design = plans.accept(design, picked)
    }
    :rotate => design = design.turned()
    :move_edge(edge, is_outward) =>
      design = design.with_edge_moved(edge, if is_outward { 1 } else { -1 }) else design
    :trim => design = design.trimmed()
  }

  design.renumbered()
}

// A file can have an even side, though the page never makes one. `accept` panics if the search has
// offered something unfair, or something for only some of the copies.
test "any work on a design can be done, and reads back exactly" (
  side: SmallSide,
  is_linked: Bool,
  first: (Coordinate, Coordinate),
  steps: Steps,
) {
  var design = Design(Panel(side, side), is_fourfold: is_linked)
  start: List<Step> = [:dab(first.0, first.1), :free_all]
  for step in start + steps {
    design = after(design, step)
    expect design.is_fourfold == is_linked
    expect json.try_decode<Design>(json.encode(design)) == design
  }
}

test "a file may number its strokes in any way" (doodle: Doodle, numbers: [Int; 3], picks: u64) {
  panel = doodle.panel()
  stroke_ids = List.filled_by(panel.ink().size, i => numbers[Int((picks >> (i % 60)) % 3)])
  opened =
    Design.from_stand_in(Saved { rows: sketch.write(panel), stroke_ids }) else panic("refused")
  expect shown(opened.panel) == shown(panel) and opened.renumbered() == opened
  expect json.try_decode<Design>(json.encode(opened)) == opened
}

test "the largest design reads back, with a stroke for each cell" {
  rows = List.filled(63, "x".repeat(63))
  saved = Saved { rows, stroke_ids: List.filled_by(63 * 63, i => i), is_fourfold: true }
  expect json.decode<Design>(json.encode(saved)).stand_in() == saved
}
