// The Panel size menu, which moves the edges of the panel.
import icons { Icon }
import page
import widgets/menus
import ../rules/panel { Direction }
import ../workbench

pub fn is_open() -> Bool { page.exists("#panel-size[aria-expanded=true]") }

pub view PanelSizeMenu() {
  live design = workbench.settled
  live trimmed = @design.trimmed()

  <menus.Popover popup_label="Panel size" class="ghost" id="panel-size">
    view label() {
      <Icon name={icons.frame}/>"{@design.panel.width} × {@design.panel.height}"
    }
    <div class="stack">
      if @design.is_fourfold {
        <Edge edge={:up} name="Every edge"/>
      } else {
        <Edge edge={:up} name="Top edge"/>
        <Edge edge={:down} name="Bottom edge"/>
        <Edge edge={:left} name="Left edge"/>
        <Edge edge={:right} name="Right edge"/>
      }

      <button disabled={@trimmed == @design} on.click={workbench.change_to(@trimmed)}>
        "Trim to the lettering"
      </button>
    </div>
  </menus.Popover>
}

view Edge(edge: Direction, name: Str) {
  live smaller = workbench.settled.with_edge_moved(edge, -1)
  live larger = workbench.settled.with_edge_moved(edge, 1)

  <div class="row">
    {name}
    <button
      class="icon end"
      aria-label="{name} in"
      disabled={@smaller is none}
      on.click={workbench.change_to(@smaller else return)}
    >
      <Icon name={icons.minus}/>
    </button>
    <button
      class="icon"
      aria-label="{name} out"
      disabled={@larger is none}
      on.click={workbench.change_to(@larger else return)}
    >
      <Icon name={icons.plus}/>
    </button>
  </div>
}
