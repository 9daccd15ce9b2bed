// What can be done with the piece, and how it stands. It's there all the while that Arrange is in
// hand, so that picking doesn't shift the grid under the pointer.
import icons { Icon }
import ../arranging
import ../rules/piece { Piece }
import ../workbench

pub view PieceBar() {
  <div class="piece-bar">
    <div class="row" role="group" aria-label="Piece">
      <PieceButton on.use={arranging.delete()}><Icon name={icons.trash}/>"Delete"</PieceButton>
      <PieceButton class="ghost" on.use={workbench.let_go()}>"Cancel"</PieceButton>
    </div>
    <p role="status">
      if arranging.piece is some(piece) { {describe(piece)} } else { "Nothing is picked." }
    </p>
  </div>
}

// Using one may disable it, so the focus goes back to the grid.
view PieceButton(children: view(), on.use, ...button) {
  <button
    disabled={arranging.piece is none}
    on.click={
      on.use()
      Window.focus("board")
    }
    ...
  >
    children()
  </button>
}

fn describe(piece: Piece) -> Text {
  spots = piece.spots()
  ink = spots.count(spot => piece.at(spot).is_ink())
  gaps = (spots.size - ink).with_noun("protected gap", "protected gaps")
  "Picked: {ink.with_noun("cell", "cells")} of ink and {gaps}."
}
