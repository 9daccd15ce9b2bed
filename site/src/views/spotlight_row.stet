import ../rules/panel { Spot }
import ../spotlight

// A row of a list that lights up its cells on the grid, under the pointer or with the focus.
pub view SpotlightRow(cells: [Spot], children: view()) {
  <li
    on.pointerenter={spotlight.shine_on(cells)}
    on.pointerleave={if not event.touch { spotlight.turn_off() }}
    on.focusin={spotlight.shine_on(cells)}
    on.focusout={spotlight.turn_off()}
  >
    children()
  </li>
}
