# Square Kufic Workbench

A web page for drawing square Kufic, the Arabic lettering of Samarkand's brickwork, in which every
stroke and gap is one cell wide. It finds what's wrong with a design, suggests ways to stretch its
letters into the empty spaces, and prints a chart for the bricklayer. It has no server.

It's written in Stet, whose pages are experimental, and it has been tried only in Chromium.

    stet run --watch                  # serves it at http://127.0.0.1:8080, with Node 22.15 or later
    stet prove --thorough             # proves the claims
    stet test --thorough --scripts    # runs the tests, some of them in Chromium
    stet release                      # writes the site to site/dist

## Known limits

- **Some different words are typed as the same bricks, even with their dots.** A sheen next to a noon
  has the same ink in either order, so **نشق (to inhale) and شنق (to hang) can't be told apart.** The
  page doesn't warn of it, so have someone read a design before it's built.
- **The Wall tab prints as a thin strip,** with its controls over it.
- **A phone doesn't show a floating piece's row and column,** since the line under the grid is hidden.
- **The letter shortcuts do nothing on an Arabic keyboard layout.** Ctrl+Z and Ctrl+Shift+Z work.
- **The letter buttons in Type a word have no space,** and the space bar presses the last letter that
  was clicked again.

## Using it

1. **Paint a word** on a blank grid, or **type one** in Arabic and go on from the page's alphabet.
2. **Protect** the ink and gaps that make each letter recognizable, and **reserve** any pocket that
   you mean to leave empty.
3. Click the strokes that may **stretch**. The page offers three ways to fill the space, and you
   accept the extensions that you like. A typed word comes already marked.
4. **Arrange** a phrase: pick strokes, move or turn them, and put them down. Type a word can add
   another word to the design, and can set a phrase in several lines.
5. **Turn it four times** around a center, which you can move. Each change is then made to all four
   copies, until you unlink them.
6. See it on the **wall**, and print the **brick chart**.

The design is kept in the browser, even through a crash, and can be saved as a file. Press `?` for
the keys.

## Reserving a space

- **A block is reserved** while its four cells are all protected gaps, however they came to be. It
  has no tint or diamond of its own, and is in no empty pocket. Pockets are gathered from the other
  empty blocks, so reserving part of one may split it. The same goes for the pockets that a
  suggestion would leave. Thick spots are found whether they're protected or not.
- **A design with reserved space doesn't pass,** on the grid or on the chart, even when no pocket is
  left. A reserved block is still all gap, which the brief rules out. A sentence under the findings
  says so.
- **Reserve,** beside each pocket in the list, protects all its cells, and their copies in a linked
  design, as one step of Undo. It changes nothing else. A double click reserves only that pocket.
- **Every empty block that has an unprotected gap** is marked, and is in a listed pocket.

## Arranging

- **Picking.** A click picks a whole stroke, or unpicks it. A drag that doesn't begin on picked ink
  draws a box, and adds every stroke wholly inside it. The piece is the picked strokes, with each
  protected gap that touches their ink, by side or corner, and touches no other ink. So a protected
  gap that's shared with a stroke that stays, stays too.
- **Moving.** A drag or an arrow moves the piece. Rotate turns it a quarter clockwise, and keeps the
  top left corner of the smallest box around it. It then floats, even if it's moved back: nothing
  more can be picked or unpicked, and suggestions are hidden and can't be accepted. The page gives
  the row and column that its top left corner will have once the panel has grown.
- **Put down,** or Enter, is one step of Undo. The cells that the piece left become plain gaps, and
  the panel grows just enough and never shrinks. Strokes that it touches stay separate. It's refused
  if a cell of the piece would land on other ink or another protected gap, or a side would pass 63.
- **Delete** removes the piece, as one step of Undo.
- **Letting go.** Cancel, Escape and Undo let go of the piece and do nothing else. A change of tool,
  tab or design lets go of it first. Saving, printing and reloading use the design as it was before
  picking.
- **In a linked design** the piece's three copies move or vanish with it, and the panel grows evenly.
  Put down is also refused if the copies would overlap, or if both a cell and its copy were picked.
- **Add to design** asks nothing. The word floats flush with the panel's right edge, with one blank
  row under the lowest ink or protected gap, or at the top if there's none.
- **Lines** are at most as wide as Widest line, which is 3 to 63 cells. Each takes as many words as
  fit, breaking only at ordinary spaces, and is flush right, as high as its own lettering, and one
  blank row under the last. A word that's too wide, or a whole that's higher than 63, is refused.

## The rules, and what's proved

These are proved for every design, within the limits under "Where the proofs stop". The claims are
in site/src/rules.

| Rule | Where |
|-|-|
| Accepting suggestions inks just the cells that were offered, which were blank. No other cell changes, so no protected cell does. | `plans.accept`, `plans.cells` |
| Suggestions never join separate strokes, by a side or by a corner. | `plans.accept` |
| They never close a new loop, or make a new thick spot, empty block or touch of corners. | the same |
| They leave no stray dot. New ink grows from a stroke that may stretch, and shares no side with another stroke or with protected ink. | the same |
| A design passes just when it has no accidental join, and no two-by-two block of all ink or all gap. A reserved block counts as all gap. | `Review.of` |
| Every block of all ink or all gap is found, and no other. | the same |
| Every accidental join is found, and nothing else is called one. Those are corners that touch, two strokes that touch, and loops with no protected gap. Each such loop is listed once, at the leftmost gap of its top row. | the same, and `loops.bare` |
| Each empty block that has an unprotected gap is in just one pocket. No other block is in any, so no reserved block is. | `Review.of`, `review.pocket_blocks`, `review.gathered` |
| Reserve protects a pocket's gaps and their copies. It changes no ink and no other gap, and a linked design stays linked. | `brush.reserve`, `review.cells_of` |
| Keep makes one stroke of two that touch. It changes no ink or protection, and never lets a fixed stroke stretch. | `brush.keep_join` |
| Keep on a loop protects one gap and its copies, and changes nothing else. | `brush.keep_loop` |
| Rotate moves every cell by a quarter turn, and a quarter turn never mirrors. | `Design.turned`, `turns_never_mirror` |
| Turning a word four times gives its four turned copies and nothing else, so nothing mirrored. No stroke is in two copies. A center is refused just when the panel would be too large, or the copies would overlap. | `Design.around`, `turning.rosette` |
| The four copies of a linked design always have the same ink and strokes, with the same protection and the same strokes allowed to stretch. | the type `Design` |
| Moving an edge or trimming only shifts the lettering. Nothing is cut off or added. An edge refuses to move just when it would cut something off, or make a side less than 3 or more than 63. | `Design.with_edge_moved`, `Design.trimmed` |
| A box picks just the strokes that are wholly inside it. A piece is just the picked strokes, and the protected gaps that touch their ink and no other. | `picking.strokes_within`, `Piece.picked` |
| When a piece is moved or deleted, the cells that it leaves become plain gaps, in every copy. No other cell changes, and no stroke is split. | `Piece.picked` |
| A piece is only shifted, or turned a quarter clockwise with its top left corner kept. So it's never mirrored, and what was protected or could stretch stays so. | `Piece.moved`, `Piece.turned` |
| Put down gives the piece, its turned copies and all the other lettering, each as it was, and nothing else. No strokes are merged or split. The panel grows just enough, and never shrinks. | `landing.put_down` |
| Put down is refused just when the piece or a copy would land on other lettering or on each other, a side would pass 63, or a cell and its copy were both picked. The clashes are just the cells where lettering would overlap. | the same, and `landing.clashes` |
| Add to design leaves the typed word's shape as it is. The word floats flush right, one blank row under the lettering, or at the top if there's none. | `Piece.added` |
| After each change the page sorts the ink into strokes again, so a stroke that's cut in two becomes two. That changes no ink, protection or stretching, and makes or hides no join. | `Design.renumbered` |
| The record that's saved for a design reads back with the same ink, protection, stretching and joins, and is linked just if the design was. A record whose copies differ still opens. | `saved_designs_read_back`, `Design.from_stand_in` |
| Laying the bricks as a row of the chart lists them gives that row of the design, and uses just the bricks counted for it. | `bricks.rows` |

### Where the proofs stop

- **The proofs are about the rules, and not the page.** That a click or a key asks for the right
  change, at the right cell, is only tested. So is all that the page draws.
- **The four rules on suggestions are checked on every call.** The search for suggestions isn't
  proved. Each cell is checked as it's added, and the proof is that this check is enough. In a linked
  design, the copies are then checked to be alike. If a check fails, nothing is accepted.
- **A file or stored design is checked as it's read,** to see whether its copies are alike. Painting,
  arranging and the other changes by hand are proved to keep them so.
- **Finding two strokes that touch relies on knowing which stroke each cell belongs to.** That
  painted ink is given to the right stroke is only tested. So is that Keep merges no strokes but the
  two, in an unlinked design. In a linked one it may merge more.
- **A loop that has a protected gap is taken for a letter's eye,** even if it was a slip. So a design
  can pass with one.
- **The rules on joins, Keep and saving take it that no stroke is partly fixed and partly free to
  stretch.** That's proved of a linked design, and of any once it has been sorted into strokes. That
  it holds in the middle of a drag, in an unlinked design, is only tested.
- **The rules say what a change does if it finishes.** That it won't stop with an error is proved
  only of turning four times around a given center (`rosette`), and of trimming.
- **The proofs trust** the small functions that read a cell (`Panel.at`, `has`, `is_ink` and
  `Piece.at`), and that the page behaves as Stet's experimental model of a page says.

### Only tested

- That the search finds anything, that what it offers passes those checks, and how well it fills. It
  isn't exhaustive. It may leave a pocket that a person could fill, mostly where strokes stray from
  the grid's faint dots or letters shut a space in. Of 400 words of random letters, it left a pocket
  in 143. The page says how many pockets a suggestion leaves.
- Which blocks are gathered into the same thick spot or pocket, and which places into a join.
- Which cells a brush changes, that a trim is tight, and Undo.
- Which strokes a click or a drag asks for, when a piece is let go, and which reason a refusal gives.
  Picking, moving, turning and putting down are also compared with a plain model, as a whole.
- Breaking a phrase into lines, which is compared with a model.
- Writing the saved record as JSON, and keeping it in the browser or a file. That it outlasts a crash
  was tried by hand, by killing Chromium.
- That the page asks before it replaces unsaved work. It can't tell whether the browser then kept the
  file that it was given to save.
- That a center is offered whenever four copies fit without touching, and that it keeps them apart.
- The alphabet. Tests check its joins and widths, and that no letter or pair of letters makes a loop
  with no protected gap. No calligrapher has checked its shapes.
- That a press or a drag changes only the cells that were pointed at, that answering a dialog does
  only what its button says, and that the grid can be seen and reached. These are tried in Chromium
  on a sample of windows, with a mouse and with emulated touch.
- That `a` accepts just the suggestions that the grid shows.
- Panning to the cursor or the piece, and keeping a double press off the grid. Both find
  extra/zoomable's boxes by their class names.
- What's shown: the verdict, the marks and counts of pockets, the crosses on clashes, a piece's row
  and column, the chart's totals, what's printed, and that the grid, chart and wall aren't mirrored.

## What was decided where the brief is silent

- **An accidental join** is ink that meets only at a corner, two strokes that touch, or a loop with
  no protected gap. A drag that begins on or beside a stroke continues it, and any other drag is a
  new stroke. Keep makes one stroke of two that were meant to meet, and that may stretch only if
  both could. So all the places where those two touch are listed as one join, and kept together. In
  a linked design, that may hide other joins among the strokes that it merges.
- **A loop** is a patch of gaps, connected by sides or corners, with no cell in the panel's outermost
  rows or columns, whichever strokes shut it in. So the eye of a painted letter needs protecting
  before a design passes, even one that was saved earlier. A loop's Keep protects the gap where it's
  listed.
- **A slip that shuts in a protected gap isn't found,** since it can't be told from an eye.
- **A design with an accidental join doesn't pass,** which is stricter than the brief asks.
- **Suggestions only add ink,** and nothing grows from a protected cell. They prefer to lengthen the
  ends of strokes, since a branch can be misread as a tooth.
- **Protection is from suggestions.** You can paint over a protected gap or erase protected ink,
  which unprotects it.
- **A painted stroke is fixed** until you let it stretch.
- **A panel** is 3 to 63 cells each way, and only blocks that are wholly inside it are judged.
- **A file or stored design that says its copies are linked** opens unlinked if they differ in their
  ink, marks or strokes.
- **A linked design is trimmed evenly.** One with an even side, which only a file can have, stays at
  least 4 cells each way.
- **A cell is one square brick.** Rows are numbered from the bottom, and columns from the left.
- **Typed words** have no vowel signs or small hamzas, no ligature for lam and alif, and no dots
  under a final yeh, so علي and على are drawn alike. Words are set one cell apart, as letters are.
- **One design is kept at a time.** Undo goes back 100 steps, even past a new design, but not past a
  reload or a change in another tab. If the kept design can't be read, the page says so.
- **Blank grid, Type a word and Open a file ask before they replace unsaved work,** and offer to save
  it as a file first. They don't ask if the design has no ink, is the opening example, or is just as
  it was when last typed, opened or saved as a file since the page loaded. Only the latest of those
  counts, so they do ask about an earlier design that Undo has brought back.
- **The shortcuts for tools, Rotate and Accept** work only on the Draw tab, and once for each press.
  `a` does nothing while "Show them on the grid" is off, though the Accept button still works.
- **A drag goes by the grid as it was drawn at the press,** unless you zoom, scroll or resize during
  it. Then it goes by the grid as it's now drawn. A drag that leaves a zoomed or scrolled view goes
  on painting the cells that are out of sight. A brush that comes down outside the panel does
  nothing.
- **Painting and pointing don't move the grid.** If the notes get shorter while the page is scrolled
  to its foot, the space that they leave stays blank until you scroll up.
- **The grid's longer side is at least 150 pixels,** in any window of at least 340 each way. A low
  window scrolls. While a piece is past an edge, that's the side of all that's drawn.
- **A double click or tap on a button that answers a dialog** does just what one click does. Its
  second half is a press within half a second, and within 8 pixels for a mouse or 40 for a finger.
  The grid doesn't take the second half of one on any other button, or on a list's heading, either.
  Buttons that leave a dialog open, such as the letters, count every press, so لل can be typed.
- **A press on the grid while Panel size is open** only closes it, whichever tool is in hand.
- **While there's a piece,** the arrows, Enter and Delete or Backspace work wherever the focus is,
  though Enter still presses a button that has it. To pick more by the keys, Ctrl or Alt with an
  arrow moves just the cursor. Space is a click, and Shift with the arrows is a drag.
- **A refusal is shown as soon as it applies,** before Put down is tried. The middle cell of a linked
  design is its own copy, so a stroke through it can be deleted, but not moved.
- **While a piece floats,** the findings and their marks are still those of the design before
  picking, and a trace shows where the piece was. Past an edge, the grid zooms out to show it when the
  drag ends or the key is pressed. A drag that isn't on the piece does nothing.
- **Saving and the browser's Print keep the piece in hand.** Ctrl+P opens the chart's tab, so it lets
  go. Escape closes a dialog, Panel size or a tooltip first, if one is open.
- **An empty pocket** is tinted, with a diamond on each of its blocks. The diamonds that the
  suggestions would leave are larger, and outlined.
- **Reserved gaps are ordinary protected gaps.** So a trim keeps them, a piece can't land on them, and
  a picked stroke takes along those that touch it alone. Reserving a pocket inside a loop keeps that
  loop. Reserve lets go of a piece, as any change does.
- **When a key moves or uses the cursor,** the view pans just enough to show its whole cell, at the
  same zoom, and a small window scrolls to it. Moving the pointer doesn't pan.
- **Print in the browser's menu** gives the brick chart from the Draw tab, as Ctrl+P does, and leaves
  that tab open. While a dialog is open, either one prints the dialog.

## The code

site/src/rules has the rules, with no page in them. workbench.stet, arranging.stet,
suggesting.stet, replacing.stet, stage.stet and commands.stet hold the state, and site/src/views
draws it. The letters are drawn in site/src/rules/alphabet.txt, and the lemmas are in
site/src/rules/proofs.

The page uses Stet's look, icons, dialogs, tabs, popover, toasts, tooltips, shortcuts and file
button, with extra/undo, extra/zoomable and extra/data_table. It leaves extra/panes, since the notes
need just one width and go under the grid on a phone. It also leaves extra/data_table/grid, since
the board is a picture to paint on and not a table of records.
Arrange leaves extra/sortable, which puts rows in order, and extra/gestures, which works in pixels
where a piece moves by cells. Its `Taps` is left too, since that knows a double tap only as the
finger lifts, and the grid paints as it comes down. The piece's keys aren't among the shortcuts,
which would take Enter from the buttons.
