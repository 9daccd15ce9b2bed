# Square Kufic Workbench

This is a web page for drawing square Kufic, the Arabic lettering of Samarkand's brickwork, in which
every stroke and gap is one cell wide. You paint or type a word. The page finds what's wrong with
it, suggests ways to stretch its letters into the empty spaces, and prints a chart for the
bricklayer. It has no server, and keeps your design in the browser.

Before a design is built, read the [known limits](#known-limits). Above all, نشق and شنق are typed
as the same bricks.

## Starting it

The page is written in Stet, and needs Node 22.15 or later. Run this in the project's folder, and
open http://127.0.0.1:8080.

    stet run --watch

Stet's pages are experimental, and this one has been tried only in Chromium.

## An example

The page counts rows from the bottom and columns from the left. Begin on a fresh page.

1. Press **Type a word**, leave سلام in the box, and press **Start**. The panel is 13 × 9, and the
   page finds 3 empty pockets.
2. Press **Accept 3 extensions**. The letters stretch to fill the pockets.
3. Open **Brick chart**. The design passes, with 69 glazed bricks, 48 plain and 117 in all. Row 1 is
   one run of 13 glazed bricks.

Here `#` is ink, and `+` is the ink that step 2 adds.

    ....#.#......      ++++#.#++++++
    ....#.#......      +...#.#.....+
    ....#.#......      +++.#.#.+++++
    ....#.#......      ....#.#......
    ###.#.#.#.#.#      ###.#.#.#.#.#
    #.#.#.#.#.#.#      #.#.#.#.#.#.#
    ###.#########      ###.#########
    #............      #............
    #............      #++++++++++++

## Making your own design

1. **Paint a word** on a blank grid, or type one. A typed word is already protected, and free to
   stretch.
2. **Protect** the ink and gaps that make each letter recognizable, and **reserve** any pocket that
   you mean to leave empty.
3. Click the strokes that may **stretch**. The page offers three ways to fill the space, and you
   accept the extensions that you like.
4. To make a phrase, add another typed word, and **arrange** the strokes by moving or turning them.
5. For a square panel, **turn it four times** around a center.
6. See it on the **wall**, print the **brick chart**, and save it as a file.

Press `?` for the keys.

## What's proved, and what's only tested

Stet proves these for every design:

- Suggestions never alter a protected cell, join separate strokes or close a new loop. The search
  for them isn't proved, so this is checked on every call, and the proof is that the check is
  enough.
- Lettering is never mirrored by Rotate, by turning it four times or by arranging it.
- A design never passes while it has a two-by-two block of all ink or all gap.

In [the rules](#the-rules) below, a note that says "Proved" covers the sentences before it in its
point, and names the place of their claims in site/src/rules. All else is at most tested. The proofs
stop in these places:

- **They're about the rules, and not the page.** It's only tested that a click or a key asks for the
  right change at the right cell. So is all that the page draws and prints, including that the grid,
  the chart and the wall aren't mirrored. Presses and layout are tried in a sample of windows, with
  a mouse and with emulated touch.
- **They say what a change does if it finishes.** That it won't stop with an error is proved only of
  trimming, and of turning four times around a given center.
- **Finding two strokes that touch relies on knowing which stroke each cell belongs to.** It's only
  tested that painted ink is given to the right stroke.
- **The proofs on joins, Keep and saving take it that no stroke is partly fixed and partly free to
  stretch.** That's proved of a linked design, and of any design after a change. In the middle of a
  drag in an unlinked design, it's only tested.
- **They trust** the small functions that read a cell (`Panel.at`, `has`, `is_ink` and `Piece.at`),
  and that the page behaves as Stet's experimental model of a page says.

## Known limits

- **Some different words are typed as the same bricks, even with their dots.** A sheen next to a
  noon has the same ink in either order, so **نشق (to inhale) and شنق (to hang) can't be told
  apart.** A final yeh has no dots, so علي and على are alike too. The page warns of neither, and no
  calligrapher has checked its alphabet, so have someone read a design before it's built.
- **A slip that shuts in a protected gap isn't found,** since it can't be told from a letter's eye.
  So a design can pass with one. Reserving a pocket inside a loop keeps that loop in the same way.
- **In a linked design, Keep may approve joins that you didn't choose,** among the strokes that it
  merges.
- **A design with a reserved medallion never passes,** and the chart doesn't say why.
- **A picked stroke takes along the reserved gaps that touch it alone.** Once it's moved or deleted,
  suggestions may ink that part of the space.
- **Suggestions may leave a pocket that a person could fill,** mostly where strokes stray from the
  grid's faint dots or letters shut a space in. They left one in 143 of 400 words of random letters.
- **The Wall tab prints as a thin strip,** with its controls over it.
- **A phone doesn't show a floating piece's row and column,** since it hides the line under the
  grid.
- **The letter shortcuts do nothing on an Arabic keyboard layout.** Ctrl+Z and Ctrl+Shift+Z work.
- **The letter buttons in Type a word have no space,** and the space bar presses the last letter
  that was clicked again.

## The rules

### The panel and painting

- A panel is 3 to 63 cells each way, and each cell is one square brick.
- Moving an edge or trimming only shifts the lettering, and never cuts off or adds ink or a
  protected gap. An edge refuses to move just when it would cut something off, or put a side outside
  those limits. (Proved: `Design.with_edge_moved`, `Design.trimmed`.)
- A trim is as tight as it can be.
- A drag that begins on or beside a stroke continues it. Any other paints a new stroke, which is
  fixed until you let it stretch. A brush that comes down outside the panel does nothing.
- Protection is only from suggestions. You can paint over a protected gap or erase protected ink,
  which unprotects it.
- After each change the ink is sorted into strokes again, so a stroke that's cut in two becomes two.
  That changes no ink, protection or stretching, and makes or hides no join. (Proved:
  `Design.renumbered`.)

### Passing

- A design passes just when it has no accidental join, and no two-by-two block of all ink or all
  gap. The part on joins is stricter than the brief asks. (Proved: `Review.of`.)
- Every such block that's wholly inside the panel is found, protected or not, and no other block is.
  (Proved: `Review.of`.)
- Blocks that overlap by half are listed as one thick spot or one empty pocket. A pocket is tinted,
  with a diamond on each of its blocks.
- An accidental join is ink that meets only at a corner, two strokes that touch, or a loop with no
  protected gap. Every one is found, and nothing else is called one. (Proved: `Review.of`.)
- A loop is a patch of gaps, connected by sides or corners, with no cell in the panel's outermost
  rows or columns, whichever strokes shut it in. One with no protected gap is listed once, at the
  leftmost gap of its top row. (Proved: `loops.bare`.) So the eye of a painted letter needs
  protecting, even in a design that was saved earlier.
- **Keep** makes one stroke of two that touch. It changes no ink or protection, and never lets a
  fixed stroke stretch. (Proved: `brush.keep_join`.) The stroke may stretch if both could, and in an
  unlinked design no others are merged. All the places where the two touch are listed as one join,
  and kept together.
- Keep on a loop protects one gap and its copies, and changes nothing else. (Proved:
  `brush.keep_loop`.) That's the gap where the loop is listed.

### Reserving a space

- A block is reserved while its four cells are all protected gaps, however they came to be. Each
  other empty block is in just one pocket, and no reserved block is in any. (Proved: `Review.of`,
  `review.pocket_blocks`, `review.gathered`.) So a reserved block has no tint or diamond of its own,
  and may split a pocket, including one that a suggestion would leave.
- A reserved block is still all gap, so it keeps a design from passing, on the grid and on the
  chart. A sentence under the findings says so.
- **Reserve,** beside each pocket in the list, protects all its gaps and their copies. It changes
  nothing else, and a linked design stays linked. (Proved: `brush.reserve`, `review.cells_of`.)
- Reserved gaps are ordinary protected gaps, so a trim keeps them and a piece can't land on them.

### Suggestions

- Accepting inks just the cells that were offered, which were blank, and changes no other cell.
  (Proved: `plans.accept`, `plans.cells`.)
- It joins no separate strokes, by a side or a corner. It makes no new loop, thick spot, empty block
  or touch of corners. (Proved: `plans.accept`.)
- It leaves no stray dot. New ink grows from an unprotected cell of a stroke that may stretch, and
  shares no side with another stroke or with protected ink. (Proved: `plans.accept`.)
- Those three rules are checked as each cell is added, and linked copies are then checked to be
  alike. If a check fails, nothing is accepted. It's only tested that the search finds anything, and
  that what it offers passes the checks.
- Suggestions prefer to lengthen the ends of strokes, since a branch can be misread as a tooth.
- The page says how many pockets an offer would leave, and draws their diamonds larger and outlined.
- The `a` key accepts just what the grid shows, so it does nothing while "Show them on the grid" is
  off. The Accept button still works then.

### Typing a word

- Typed words have no vowel signs, no small hamzas and no ligature for lam and alif. Words are set
  one cell apart, as letters are. No letter or pair of letters makes a loop with no protected gap.
- A line is at most as wide as **Widest line,** which is 3 to 63 cells. It takes as many words as
  fit, breaking only at ordinary spaces. It's flush right, as high as its own lettering, and one
  blank row under the last. A word that's too wide, or a whole that's higher than 63, is refused.
- **Add to design** floats the word as a piece, with its shape as it was typed. It's flush with the
  panel's right edge, with one blank row under the lowest ink or protected gap, or at the top if
  there's none. (Proved: `Piece.added`.)

### Turning, and linked copies

- **Rotate** moves every cell by a quarter turn clockwise, which never mirrors. (Proved:
  `Design.turned`, `turns_never_mirror`.)
- **Turn four times** gives the word's four turned copies and nothing else, and no stroke is in two
  of them. A center is refused just when the panel would be too large, or the copies would overlap.
  (Proved: `Design.around`, `turning.rosette`.)
- The page offers a center that keeps the copies apart whenever there is one, and you can move it.
- The four copies are linked, and linked copies always have the same ink, strokes, protection and
  stretching. (Proved: the type `Design`.) So each change is made to all four until you unlink them,
  and a piece's copies move or vanish with it.
- A linked design is trimmed evenly. One with an even side, which only a file can have, stays at
  least 4 cells each way.

### Arranging

- With Arrange, a click picks a whole stroke, or unpicks it. A drag that doesn't begin on picked ink
  draws a box, which adds to what's picked.
- A box picks just the strokes that are wholly inside it. The piece is just the picked strokes, with
  each protected gap that touches their ink, by side or corner, and touches no other ink. (Proved:
  `picking.strokes_within`, `Piece.picked`.)
- A drag on the piece or an arrow moves it, and Rotate turns it. It then floats, even if it's moved
  back. Nothing more can be picked or unpicked, a drag that isn't on it does nothing, and
  suggestions are hidden and can't be accepted.
- A piece is only shifted, or turned a quarter clockwise with the top left corner of its smallest
  box kept. What was protected or could stretch stays so. (Proved: `Piece.moved`, `Piece.turned`.)
- While it floats, a trace shows where it was, and the findings and their marks are those of the
  design before picking. The page gives the row and column that its top left corner will have once
  the panel has grown. Past an edge, the grid zooms out to show it when the drag ends or the key is
  pressed.
- When a piece is moved or **deleted,** the cells that it leaves become plain gaps, in every copy.
  No other cell changes, and no stroke is split. (Proved: `Piece.picked`.)
- **Put down** gives the piece, its turned copies and all the other lettering, each as it was, and
  nothing else. Strokes that it touches stay separate. The panel grows just enough, evenly if it's
  linked, and never shrinks. (Proved: `landing.put_down`.)
- Put down is refused just when the piece or a copy would land on other ink, on another protected
  gap or on each other, a side would pass 63, or both a cell and its copy were picked. The clashes
  are just the cells that would overlap. (Proved: `landing.put_down`, `landing.clashes`.)
- The middle cell of a linked design is its own copy, so a stroke through it can be deleted, but not
  moved.
- A refusal is shown as soon as it applies, with its reason, and with crosses on the clashes.
- Cancel, Escape and Undo let go of the piece and do nothing else, though Escape first closes any
  dialog, Panel size or tooltip. A change of tool, tab or design lets go of it first, so Reserve and
  Ctrl+P do too.
- Saving, printing and reloading use the design as it was before picking. Saving and the browser's
  Print keep the piece in hand.

### The pointer and the view

- A press or a drag changes only the cells that were pointed at. A drag goes by the grid as it was
  drawn at the press. If you zoom, scroll or resize during it, it goes by the grid as it's now
  drawn.
- A drag that leaves a zoomed or scrolled view goes on painting the cells that are out of sight.
- Painting and pointing don't move or pan the grid. If the notes get shorter while the page is
  scrolled to its foot, the space that they leave stays blank until you scroll up.
- The grid's longer side is at least 150 pixels, in any window of at least 340 each way, and a low
  window scrolls. While a piece is past an edge, the 150 pixels are for all that's drawn.

### Presses that aren't meant

- A double click or tap on a button that answers a dialog does just what one click does. Its second
  half is a press within half a second, and within 8 pixels for a mouse or 40 for a finger.
- The grid doesn't take the second half of one on any other button, or on a list's heading.
- Reserve, Keep and Accept take only the first half, so they never act on the next row or offer.
- Other buttons count every press. Those include Rotate, Undo, the center's arrows and the letters,
  so لل can be typed.
- A press on the grid while Panel size is open only closes it, whichever tool is in hand. A right
  click, or a click with Ctrl, changes no cell.

### Keys

- On the grid, the arrows move a cursor, Space is a click, and Shift with the arrows is a drag. That
  drag ends when Shift is let go or the focus leaves the grid.
- When a key moves or uses the cursor, the view pans just enough to show its whole cell, at the same
  zoom, and a small window scrolls to it.
- While there's a piece, the arrows move it, Enter puts it down, and Delete or Backspace deletes it.
  They work wherever the focus is, though Enter still presses a button that has it. To pick more,
  Ctrl or Alt with an arrow moves just the cursor.
- The shortcuts for the tools, Rotate and Accept work only on the Draw tab, and once for each press.

### Undo, saving and replacing

- A drag, Reserve, Put down and Delete are each one step of Undo. Undo goes back 100 steps, even
  past a new design, but not past a reload or a change in another tab.
- The browser keeps one design at a time, even through a crash, which was tried by hand by killing
  Chromium. If the kept design can't be read, the page says so.
- The record that's saved for a design reads back with the same ink, protection, stretching and
  joins, and is linked just if the design was. (Proved: `saved_designs_read_back`.) Writing it as
  JSON and keeping it are only tested.
- A record is checked as it's read. One that says that its copies are linked still opens if they
  differ in ink, marks or strokes, but it opens unlinked. (Proved: `Design.from_stand_in`.)
- Blank grid, Start in Type a word, and Open a file ask before they replace unsaved work, and offer
  to save it as a file first. The page can't tell whether the browser then kept that file. Add to
  design asks nothing.
- They don't ask if the design has no ink, is the opening example, or is just as it was when last
  typed, opened or saved as a file since the page loaded. Only the latest of those counts, so they
  do ask about an earlier design that Undo has brought back.

### The chart

- Laying the bricks as a row of the chart lists them gives that row of the design, and uses just the
  bricks counted for it. (Proved: `bricks.rows`.) The totals are only tested.
- Ctrl+P opens the chart's tab and prints it. The browser's Print gives the same chart from the Draw
  tab, and leaves that tab open. While a dialog is open, either one prints the dialog.

## The code

    stet prove --thorough             # proves the claims
    stet test --thorough --scripts    # runs the tests, some of them in Chromium
    stet release                      # writes the site to site/dist

It's all in site/src.

- **rules/** has the rules and their claims, with no page in them. The lemmas are in rules/proofs,
  and the letters are drawn in rules/alphabet.txt. The tests compare arranging and the breaking of
  lines with plain models.
- **The files at the top** hold the state. workbench.stet has the design, its history and the drag,
  and every change goes through it. It's built on arranging.stet, which has the piece.
- **views/** draws the page. board.stet puts the grid together: scene.stet says what's drawn,
  pointer.stet and keys.stet take the input, and holding.stet says who holds the drag. Before you
  add a button, read the top of unmeant_presses.stet.
- **helpers.tests** has the steps that the page tests share. They name a cell by its row and column,
  as the page does.

The page uses Stet's own look and parts wherever they fit. panning.stet and unmeant_presses.stet
find extra/zoomable's boxes by their class names, so check them when that changes. It leaves
extra/gestures for dragging, since that works in pixels and knows a double tap only as the finger
lifts, and widgets/shortcuts for the piece's keys, since that would take Enter from the buttons. It
has no use for extra/panes, extra/sortable or extra/data_table/grid, as it has no panes to resize,
rows to reorder or records to edit.
