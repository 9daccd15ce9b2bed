// One try at filling a design. Strokes walk out from their ends until they're hemmed in, and then
// branches fill what was missed. This only proposes cells. `growth` decides whether they're
// allowed.
import random
import ./design { Design }
import ./growth { Advance }
import ./lattice { Lattice }
import ./panel { Cell, Direction, Panel, Spot }

// `straightness` is how much a stroke likes to keep going, and `snugness` how much it likes to keep
// close to other ink. `stride` is how many moves it makes before the next stroke has a turn.
pub table Style | label: Str   | straightness: F64 | snugness: F64 | stride: Int {
  long_lines    | "Long lines" | 3.0               | 1.0           | 1000
  shared        | "Shared out" | 2.5               | 1.0           | 1
  meanders      | "Meanders"   | -1.0              | 1.5           | 3
}

// All that grows from one cell of the lettering, and from its copies in a fourfold design.
pub data Extension { root: Spot, advances: List<Advance> = [] }

// `clutter` counts the branches, which can be misread as the teeth of letters.
pub data Attempt { extensions: List<Extension>, clutter: Int }

// A growing end, and the position of the extension that it adds to.
data Head { spot: Spot, facing: Direction?, extension: Int }

// `panel` is the design's, as far as it has grown.
type Search {
  design: Design,
  panel: Panel,
  style: Style,
  nodes: Lattice?,
  rng: random.Rng,
  extensions: List<Extension> = [],
  trail: List<Head> = [],
  clutter: Int = 0,
}

// A branch off a letter does more to hide it than a branch off an extension.
const clutter_on_letter = 3

// With a lattice, strokes first go from node to node, and leave it only for what that can't fill.
pub fn attempt(design: Design, style: Style, nodes: Lattice?, seed: u64) -> Attempt {
  var search = Search { design, panel: design.panel, style, nodes, rng: random.new(seed) }
  roots = search.roots()
  search.fill(roots)
  if nodes is not none {
    search.nodes = none
    search.fill(roots)
  }

  Attempt { extensions: search.extensions, clutter: search.clutter }
}

// A head for each cell that may sprout, in a random order. Only the end of a stroke faces anywhere.
fn Search.roots(edit self) -> List<Head> {
  var roots = List<Head>()
  for spot in @panel.spots() {
    if not growth.can_sprout(@panel.at(spot)) { continue }

    // The copies of a cell grow together, so only the first of them gets a head.
    if @design.copies(spot).any(other => (other.y, other.x) < (spot.y, spot.x)) { continue }
    behind = Direction.all.filter(direction => @panel.is_ink(spot.step(direction)))
    facing: Direction? = if behind is [only] { only.turned(2) } else { none }
    roots.push(Head { spot, facing, extension: @extensions.size })
    @extensions.push(Extension { root: spot })
  }

  @rng.shuffle(edit roots)
  roots
}

fn Search.fill(edit self, roots: [Head]) {
  _ = @walk(roots.filter(root => root.facing is not none))
  @branch_off_trail(0)
  for root in roots {
    trail_before = @trail.size
    while @walk([root]) { @clutter += clutter_on_letter }
    @branch_off_trail(trail_before)
  }
}

fn Search.branch_off_trail(edit self, from: Int) {
  var next = from
  while next < @trail.size {
    if @walk([@trail[next]]) { @clutter += 1 } else { next += 1 }
  }
}

// The heads take turns until none can move. It returns whether any did.
fn Search.walk(edit self, heads: [Head]) -> Bool {
  trail_before = @trail.size
  var waiting = Deque<Head>(), moves = 0
  for head in heads { waiting.push_back(head) }
  while waiting.pop_front() is some(head) {
    moved = @move(head) else continue
    @trail.push(moved)
    moves += 1
    if moves % @style.stride == 0 { waiting.push_back(moved) } else { waiting.push_front(moved) }
  }

  @trail.size > trail_before
}

// Makes the best move that's allowed, and returns where the head is then.
fn Search.move(edit self, head: Head) -> Head? {
  var choices = List<(F64, Direction, Int)>()
  for direction in Direction.all {
    if not growth.can_advance(@panel, head.spot, direction) { continue }
    for length in [1, 2] {
      end = head.spot.step(direction, length)
      if @nodes?.has(end) == false { continue }
      straightness = if direction == head.facing { @style.straightness } else { 0.0 }
      appeal =
        10.0 * F64(length) + straightness - @style.snugness * F64(@exits(end)) + 2.0 * @rng.float()
      choices.push((appeal, direction, length))
    }
  }

  choices.sort_with((a, b) => a.0 > b.0)
  for (_, direction, length) in choices {
    advances = @run(head.spot, direction, length) else continue
    @extensions[head.extension].advances.append(advances)
    return Head { ..head, spot: head.spot.step(direction, length), facing: direction }
  }

  none
}

// Roughly how many ways a stroke could go on from here.
fn Search.exits(self, spot: Spot) -> Int {
  Direction.all.count(direction => {
    next = spot.step(direction, 2)
    @panel.has(next) and @panel.at(next).is_blank()
  })
}

// Grows a straight run in every copy of the word, or leaves the design as it was.
fn Search.run(edit self, start: Spot, direction: Direction, length: Int) -> List<Advance>? {
  var made = List<Advance>()
  for distance in 0..length {
    for quarters, from in @design.copies(start.step(direction, distance)) {
      advance = Advance { from, direction: direction.turned(quarters) }
      if not growth.can_advance(@panel, from, advance.direction) {
        for undone in made { @panel.put(undone.to(), Cell {}) }
        return none
      }

      @panel.put(advance.to(), @panel.at(from))
      made.push(advance)
    }
  }

  made
}
