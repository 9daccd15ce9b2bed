// What's drawn on the grid, from the bottom layer up.
import ../arranging
import ../rules/lattice { Lattice }
import ../rules/panel { Panel, Spot }
import ../rules/plans
import ../spotlight
import ../suggesting
import ../workbench
import ./shapes

pub view Layers(panel: Panel) {
  live fixed = panel.spots().filter(spot => panel.at(spot).stroke?.may_stretch == false)
  live stretchy = panel.spots().filter(spot => panel.at(spot).stroke?.may_stretch == true)
  live protected = panel.spots().filter(spot => panel.at(spot).is_protected)

  <rect class="ground" width={panel.width} height={panel.height}/>
  <path class="wash" d={shapes.blocks(workbench.findings.pockets)}/>
  <path class="nodes" d={shapes.dots(nodes(workbench.settled.panel))}/>
  if suggesting.are_on_grid {
    <path class="suggested" d={shapes.cells(plans.cells(suggesting.picked))}/>
  }

  // A piece that floats leaves a trace where it was.
  if arranging.is_floating {
    <path class="trace" d={shapes.cells(workbench.settled.panel.ink())}/>
  }

  <path class="fixed" d={shapes.cells(@fixed)}/>
  <path class="stretchy" d={shapes.cells(@stretchy)}/>
  <path class="joints" d={shapes.grid(panel.width, panel.height)}/>
  <path class="protected" d={shapes.dots(@protected)}/>
  <path class="spotlight" d={shapes.cells(spotlight.cells)}/>
  <Faults/>
}

view Faults() {
  <path class="pockets" d={shapes.diamonds(workbench.findings.pockets, 0.22)}/>
  if suggesting.are_on_grid and not suggesting.picked.is_empty() {
    <path class="unfilled" d={shapes.diamonds(suggesting.pockets_left, 0.34)}/>
  }
  <path class="thick" d={shapes.diamonds(workbench.findings.thick, 0.4)}/>
  for i, join in workbench.findings.joins key i {
    <circle
      class="join"
      cx={F64(join.from.x + join.to.x + 1) / 2.0}
      cy={F64(join.from.y + join.to.y + 1) / 2.0}
      r="0.42"
    />
  }

  for i, closed in workbench.findings.loops key i {
    <circle class="join" cx={F64(closed.place.x) + 0.5} cy={F64(closed.place.y) + 0.5} r="0.42"/>
  }
}

fn nodes(panel: Panel) -> List<Spot> {
  guide = Lattice.of(panel)
  panel.spots().filter(spot => guide.has(spot))
}
