// What the student's own tools do to a design.
import ./design { Design }
import ./panel { Cell, Panel, Spot, Stroke }
import ./review { Join }
import ./strokes
import ./turning

part proofs/joining

pub type Tool = ink | erase | protect | stretch

// A brush is a tool that has been put down. The first cell decides what the whole drag does: which
// stroke it paints in each copy of the word, or whether it sets a mark or clears it.
pub type Brush = ink(List<Stroke>) | erase | protect(Bool) | stretch(Bool)

pub fn Brush.at(design: Design, tool: Tool, spot: Spot) -> Brush {
  cell = design.panel.at(spot)
  match tool {
    :ink => :ink(strokes_to_paint(design, spot))
    :erase => :erase
    :protect => :protect(not cell.is_protected)
    :stretch => :stretch(cell.stroke?.may_stretch != true)
  }
}

// A drag that begins on or beside a stroke continues it, and any other begins a new one.
fn strokes_to_paint(design: Design, spot: Spot) -> List<Stroke> {
  panel = design.panel
  if ([spot] + spot.neighbors()).first_where(it => panel.is_ink(it)) is some(start) {
    return design.copies(start).filter_map(it => panel.at(it).stroke)
  }

  unused = (panel.spots().filter_map(it => panel.at(it).stroke?.id).max() else 0) + 1
  List.filled_by(design.copies(spot).size, i => Stroke { id: unused + i })
}

// Protection is from suggestions. The student may still paint or erase a protected cell, which then
// loses its mark.
pub fn Brush.paint(self, edit design: Design, spot: Spot) {
  if not design.panel.has(spot) { return }
  targets = design.copies(spot)
  for i, target in targets {
    cell = design.panel.at(target)
    match self {
      :ink(inks) => if not cell.is_ink() {
        design.panel.put(target, Cell { stroke: ink_for(inks, targets, i) })
      }
      :erase => if cell.is_ink() { design.panel.put(target, Cell {}) }
      :protect(is_protected) => design.panel.put(target, Cell { ..cell, is_protected })
      :stretch(may_stretch) => if cell.stroke is some(stroke)
          and stroke.may_stretch != may_stretch {
        replace_stroke(edit design.panel, stroke.id, Stroke { ..stroke, may_stretch })
      }
    }
  }
}

// The middle cell is in all four copies. If their strokes differ, it's a stroke by itself, since
// giving it to one of them would make that copy unlike the others.
fn ink_for(inks: [Stroke], targets: [Spot], i: Int) -> Stroke {
  is_shared = targets.size > 1 and targets[0] == targets[1] and inks[0] != inks[1]
  if is_shared { Stroke { ..inks[i], id: -1 } } else { inks[i] }
}

// Paints the cells after `from`, as far as `to`. They go side by side, however fast the pointer
// moved, so a drag is always one stroke.
pub fn Brush.drag(self, edit design: Design, from: Spot, to: Spot) {
  var spot = from
  while spot != to {
    (across, down) = (to.x - spot.x, to.y - spot.y)
    spot = if across.abs() >= down.abs() {
      spot.step(if across > 0 { :right } else { :left })
    } else {
      spot.step(if down > 0 { :down } else { :up })
    }

    @paint(edit design, spot)
  }
}

fn replace_stroke(edit panel: Panel, id: Int, stroke: Stroke) {
  claim is_replaced(old panel, panel, id, stroke)

  spots = panel.spots()
  for done, spot in spots {
    invariant panel.width == old panel.width and panel.height == old panel.height
    invariant every other: Spot {
      was = (old panel).at(other)
      panel.at(other)
        == if spots[..done].has(other) and was.stroke?.id == id {
          Cell { ..was, stroke }
        } else {
          was
        }
    }

    cell = panel.at(spot)
    if cell.stroke?.id == id { panel.put(spot, Cell { ..cell, stroke }) }
  }
}

// Makes one stroke of two that were meant to meet. It may stretch only if both could.
pub fn keep_join(edit design: Design, join: Join) {
  claim if design.is_fourfold and turning.has_alike_copies(old design.panel) {
    turning.has_alike_copies(design.panel)
  }

  if not design.panel.has(join.from) or not design.panel.has(join.to) { return }
  (starts, ends) = (design.copies(join.from), design.copies(join.to))
  merge_strokes(edit design.panel, starts, ends)
  proof merges_go_round(old design.panel, design.panel, starts, ends)
}

// Merges the stroke at each start with the one at its end.
fn merge_strokes(edit panel: Panel, starts: [Spot], ends: [Spot]) {
  require starts.size == ends.size
  claim if absorbs(old panel, old panel) { is_least_merge(old panel, panel, starts, ends) }

  for i, start in starts {
    invariant if absorbs(old panel, old panel) {
      is_least_merge(old panel, panel, starts[..i], ends)
    }

    one = panel.at(start).stroke else continue
    other = panel.at(ends[i]).stroke else continue
    spec before = panel
    if one.may_stretch {
      replace_stroke(edit panel, one.id, other)
      proof merge_is_least(before, panel, start, ends[i])
    } else {
      replace_stroke(edit panel, other.id, one)
      proof merge_is_least(before, panel, ends[i], start)
    }

    proof merges_add_up(old panel, before, panel, starts, ends, i)
  }
}

pub fn let_all_stretch(edit design: Design) {
  for spots in strokes.all(design.panel) { Brush.stretch(true).paint(edit design, spots[0]) }
}
