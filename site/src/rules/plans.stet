// A plan is a set of suggested extensions: the best of several tries, once `growth` has passed it.
import ./design { Design }
import ./growth { Advance }
import ./lattice { Lattice }
import ./loops
import ./panel { Cell, Panel, Spot }
import ./review
import ./search { Extension, Style }
import ./turning

pub data Plan { style: Style, extensions: List<Extension>, pockets_left: Int, clutter: Int }

// How many cells the tries for one plan may cover in all, so that a large panel stays quick.
const effort = 12_000

// The same design, style and round always give the same plan.
pub fn Plan.of(design: Design, style: Style, round: u32) -> Plan {
  seed = u64(round) * 1000
  var nodes: Lattice? = Lattice.of(design.panel)
  var best = try_once(design, style, nodes, seed)

  // Lettering that strays from its lattice may be filled better on another, or on none.
  if best.pockets_left > 0 {
    for other in lattice.all.map(it => some(it)) + [none] {
      plan = try_once(design, style, other, seed + 1)
      if plan.pockets_left < best.pockets_left { (best, nodes) = (plan, other) }
    }
  }

  for i in 0..min(effort / (design.panel.width * design.panel.height), 12) {
    plan = try_once(design, style, nodes, seed + 2 + u64(i))
    if (plan.pockets_left, plan.clutter) < (best.pockets_left, best.clutter) { best = plan }
  }

  best
}

fn try_once(design: Design, style: Style, nodes: Lattice?, seed: u64) -> Plan {
  found = search.attempt(design, style, nodes, seed)
  pruned = found.extensions.map(extension => without_stubs(design.panel, extension))
  extensions = pruned.filter(extension => not extension.advances.is_empty())
  pockets_left = review.pocket_blocks(accept(design, extensions).panel).size
  Plan { style, extensions, pockets_left, clutter: found.clutter }
}

// An advance always fills a pocket, unless it comes to the edge. There it's kept only if it
// finishes a line or more grows from it, since by itself it would look like one more tooth.
fn without_stubs(panel: Panel, extension: Extension) -> Extension {
  all = Set.of(extension.advances)
  var kept = List<Advance>(), stems = Set<Spot>()
  for _, advance in reverse extension.advances {
    fills_pocket = panel.has(advance.to().step(advance.direction))
    finishes_line = all.has(Advance { ..advance, from: advance.from.step(advance.direction, -1) })
    if fills_pocket or finishes_line or stems.has(advance.to()) {
      kept.push(advance)
      stems.add(advance.from)
    }
  }

  Extension { ..extension, advances: kept.reversed() }
}

// The extensions of a plan don't depend on one another, so any of them can be accepted alone.
pub fn accept(design: Design, extensions: [Extension]) -> Design {
  // The cells that were offered are inked, and nothing else changes.
  claim every spot: Spot {
    if is_offered(extensions, spot) {
      design.panel.at(spot) == Cell {} and result.panel.is_ink(spot)
    } else {
      result.panel.at(spot) == design.panel.at(spot)
    }
  }

  claim result.is_fourfold == design.is_fourfold
  claim growth.adds_no_stray_ink(design.panel, result.panel)
  claim growth.is_fair(design.panel, result.panel)
  claim growth.grows_where_allowed(design.panel, result.panel)
  claim growth.adds_no_fault(design.panel, result.panel)
  claim loops.shuts_nothing_in(design.panel, result.panel)

  advances = extensions.flat_map(extension => extension.advances)
  panel = growth.extended(design.panel, advances) else panic("an extension isn't allowed")

  // The search isn't proved to grow all four copies, so that's checked here.
  if design.is_fourfold and not turning.is_fourfold(panel) { panic("the copies have grown apart") }
  Design(panel, is_fourfold: design.is_fourfold)
}

// The cells that the page draws as the offer.
pub fn cells(extensions: [Extension]) -> List<Spot> {
  claim every spot: Spot { result.has(spot) == is_offered(extensions, spot) }

  extensions.flat_map(extension => extension.advances.map(advance => advance.to()))
}

spec fn is_offered(extensions: [Extension], spot: Spot) -> Bool {
  any extension in extensions {
    any advance in extension.advances { growth.leads_to(advance, spot) }
  }
}
