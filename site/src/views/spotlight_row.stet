import ../rules/panel { Spot }
import ../workbench

// A row of a list that lights up its cells on the grid, under the pointer or with the focus.
pub view SpotlightRow(cells: [Spot], children: view()) {
  <li
    on.pointerenter={workbench.shine_on(cells)}
    on.pointerleave={if not event.touch { workbench.shine_on([]) }}
    on.focusin={workbench.shine_on(cells)}
    on.focusout={workbench.shine_on([])}
  >
    children()
  </li>
}
