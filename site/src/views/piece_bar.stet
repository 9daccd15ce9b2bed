// What can be done with the piece, and how it stands. It's there all the while that Arrange is in
// hand, so that picking doesn't shift the grid under the pointer.
import icons { Icon }
import ../arranging
import ../rules/landing { Refusal }
import ../rules/panel { max_side }
import ../rules/piece { Piece }
import ../workbench

pub view PieceBar() {
  <div class="piece-bar">
    <div class="row" role="group" aria-label="Piece">
      <PieceButton class="primary" on.use={workbench.put_piece_down()}>"Put down"</PieceButton>
      <PieceButton on.use={workbench.delete_piece()}>
        <Icon name={icons.trash}/>"Delete"
      </PieceButton>
      <PieceButton class="ghost" on.use={workbench.let_go()}>"Cancel"</PieceButton>
    </div>
    <p role="status" class.refused={arranging.was_refused}>
      if arranging.piece is some(piece) {
        {describe(piece, arranging.was_refused)}
      } else {
        "Nothing is picked."
      }
    </p>
  </div>
}

// Using one may disable it, so the focus goes back to the grid.
view PieceButton(children: view(), on.use, ...button) {
  <button
    disabled={arranging.piece is none}
    on.click={
      on.use()
      Window.focus("board")
    }
    ...
  >
    children()
  </button>
}

fn describe(piece: Piece, was_refused: Bool) -> Text {
  grown = landing.grown_bounds(piece)
  size = "{grown.width()} × {grown.height()}"
  if landing.refusal(piece, grown) is some(why) {
    return "{if was_refused { "Not put down" } else { "Can't be put down" }}: {explain(why, size)}"
  }

  if piece.is_floating {
    return "Floating. Once it's put down, the panel will be {size}."
  }

  spots = piece.spots()
  ink = spots.count(spot => piece.at(spot).is_ink())
  gaps = (spots.size - ink).with_noun("protected gap", "protected gaps")
  "Picked: {ink.with_noun("cell", "cells")} of ink and {gaps}."
}

fn explain(why: Refusal, size: Str) -> Text {
  match why {
    :own_copy => "you picked both a cell and its copy. Unlink the copies first."
    :too_wide => "the panel would be too wide, at {size}. The most is {max_side}."
    :too_high => "the panel would be too high, at {size}. The most is {max_side}."
    :on_lettering => "it would land on other lettering, at the crosses."
    :copies_overlap => "its copies would overlap, at the crosses."
  }
}
