import ../rules/panel { Panel, Spot }
import ./shapes

// A small picture of lettering, with any suggested cells in a second color.
pub view Picture(panel: Panel, added: [Spot] = [], children: view() = view() {}, ...svg) {
  <svg class="picture" viewBox="-1 -1 {panel.width + 2} {panel.height + 2}" ...>
    <rect class="ground" x="-1" y="-1" width={panel.width + 2} height={panel.height + 2}/>
    <path class="lettering" d={shapes.cells(panel.ink())}/>
    <path class="added" d={shapes.cells(added)}/>
    children()
  </svg>
}
