# Reviews

## 2027-01-09, at a52ddc4

Two bugs were found, both in how the pointer reaches the grid. None was found in the rules. Rows
count from the bottom and columns from the left, and sizes are those of the browser's viewport.

### What was tried

All of it was on the release build in Chromium, with the browser's own mouse, touch and key events.

- About 2,300 random steps on random words, linked and not: each brush, Reserve, Keep, accepting
  some or all of an offer, moving and turning a piece, Rotate, Undo, Redo and reloading. The marks,
  counts and verdict, and what Reserve, Accept and Put down did, agreed with a model written apart.
- Double clicks and double taps, held keys, keys in a dialog with a piece in hand, two tabs, full
  storage, damaged files, odd text and odd line widths, in windows from 390 to 1920 pixels wide.
- Panels of 63 × 63, of stripes, dots and checks. No step took over 1.5 seconds, and the printed
  chart of the stripes had every row and run.

### Bugs, worst first

**1. A double click on a dialog's button also paints or erases the cell behind it.**

- *Input.* At 1280 × 800, type سلام and accept the suggestions, so that it passes. Take Erase, press
  Blank grid, and double-click the middle of Cancel, with 150 ms between the clicks.
- *Right answer.* The design is as it was. She canceled, and never pointed at the grid.
- *What it did.* It erased row 5, column 9, the protected top of a tooth of the seen, and the design
  no longer passed. That was saved with no message, and after a reload Undo couldn't bring it back.
  It's the same at 1920 × 1000 and 1366 × 650. By touch at 820 × 1100 it erased row 4, column 5,
  which cut the alif in two, and the page still said "This design passes".
- *Other buttons.* It happens wherever the button lies over a cell, with whichever brush is in hand.
  - Replace, at 1280 × 800: the "blank" grid has ink at row 6, column 14. The page says "Undo brings
    back your last design", but one Undo only takes off that dot. Save and replace leaves a dot too.
  - Cancel in Type a word, at 1280 × 800, with سلام as typed and Ink in hand: a stray dot at row 1,
    column 11. That was with 300 ms between the clicks.
  - Turn it, double-tapped at 390 × 800, with سلام as typed and Ink in hand: 152 glazed bricks and
    4 accidental joins, where there should be 148 and none.

**2. In some windows the grid changes size during a drag, so a level drag paints the wrong row.**

- *Input.* At 1120 × 768, turn the opening example four times at the center first offered, which
  makes it 31 × 31. With Ink, press in row 2, column 2, about 3 pixels above the cell's lower edge.
  The line under the grid reads "At row 2, column 2". Drag exactly level to column 5.
- *Right answer.* Row 2 is inked at columns 2, 4 and 5, as it is at 1280 × 768. Column 3 is ink
  already. The pointer never left that row as it was drawn at the press.
- *What it did.* It inked row 2, column 2 and row 1, column 2, in all four copies, and left columns
  4 and 5 blank. It's the same at 1080 × 768.
- *Also seen.* At widths of 1080, 1120 and 1180, merely pointing at protected ink and then at a gap
  makes that grid jump between 513 and 517 pixels. It stayed still at 1024, 1220 and 1280.

### For the owner to decide

README.md names each of these, so they aren't counted as bugs.

- **A design with a medallion can never pass.** Type حب, turn it four times, reserve the pocket from
  row 12, column 4, and accept. No pocket, thick spot or join is left. The chart for the bricklayer
  reads "This design doesn't pass yet", and unlike the Draw tab, it doesn't say why.
- **A stroke takes part of a reserved space with it.** Type سلام, reserve the pocket from row 9,
  column 1, and pick the meem. The piece has 3 of the reserved gaps as well as its eye. Delete
  unprotects those 3, so suggestions may then ink a space that she meant to leave empty.
- **A slip that shuts in a protected gap passes.** Type سلام, protect row 6, column 6, ink row 9,
  column 6, and accept. Lam and alif have become a box, and the page says "This design passes".
  Reserve is a new way to this: reserving a pocket inside a closed loop takes the loop off the list
  of joins, though she never chose Keep.
- **In a linked design, Keep can approve joins that she didn't choose.** In a 7 × 7 design whose four
  copies each touch a middle stroke and the next copy, one Keep at the middle cleared all 8 touches.
  The 4 loops that they made were still listed.

## 2027-01-09, a second review, at 9575fc0

Two more bugs were found, both in the layout on small screens. None was found in the rules. The code
is as it was, so the two bugs above still stand. Rows, columns and sizes are given as above.

### What was tried

It was on the page as `stet build` makes it, in Chromium. Phones and tablets were emulated.

- Short windows, phones on their sides, and painting while the page is scrolled.
- About 2,800 random pointer, key and wheel steps, with zooming and resizing in the middle of drags.
  None gave an error.
- Killing the browser six times just after a change, reloading at once, coming back by Back or to a
  frozen tab after another tab's change, and blocked storage. Nothing was lost without a message.
- Double clicks on Accept, shortcuts after the focused button has gone, and Help in a drag.
- Printed sheets, read as PDFs: in dark mode, in landscape, from a phone, and from the Wall tab.
- All 40,494 words of one to three letters, in a test that isn't committed. None has a thick spot
  or an accidental join as typed.

### Bugs, worst first

**1. On a tablet or phone, erasing a listed fault makes the grid jump under the finger, and the
eraser cuts through the letters above.**

- *Input.* By touch at 820 × 1100, type سلام and accept the suggestions. Ink row 2, column 9, which
  makes one accidental join. Take Erase, open "1 accidental join", and scroll to the foot of the
  page, where the whole grid and the list are both in view. Touch the middle of row 2, column 9,
  move 2 pixels to the right, and lift. A rub of 20 pixels does the same. A cell is 56 pixels wide.
- *Right answer.* Only that cell is erased, as it is at 1280 × 800, or before scrolling. The finger
  never left the cell as it was drawn at the press.
- *What it did.* The grid jumped down 108 pixels while the finger was on it. Rows 3 and 4 of column
  9 were erased too. Both were protected, and that cut the seen in two and left the top of a tooth
  as a dot. The page said "This design passes", and the damage was still there after a reload.
- *Also seen.* It's the same with a mouse at 800 × 900. By touch at 390 × 800 it erased rows 3, 4,
  5 and 7 of that column. Erasing a thick spot with its list open does it too, and a level drag
  then erases along a higher row. A press that doesn't move at all is safe. Unlike bug 2 above,
  the grid keeps its size, and it doesn't matter where in the cell the press is.

**2. On a large phone that's held sideways, the grid shrinks to almost nothing, or vanishes.**

- *Input.* By touch at 932 × 340, which is about what such a phone has under the browser's bars,
  type سلام. Then type نور and choose Add to design.
- *Right answer.* The grid can be seen and painted on, with scrolling if need be. At 896 × 340 it's
  191 pixels high at both steps.
- *What it did.* سلام was drawn 42 × 29 pixels, about 3 pixels to a cell. With نور floating, the grid
  was 0 × 0, so neither the design nor the piece could be seen or touched. Scrolling and Zoom in
  didn't bring it back, and nothing said why. Taking Arrange on the opening example does the same.
- *Also seen.* At 897 × 340 there's no grid even with Ink in hand. At 915 × 412, the opening example
  is 33 × 13 pixels in Arrange.

### For the owner to decide

- **Some different words are typed as the same bricks, even with their dots.** A sheen has one dot
  over each tooth, so next to a noon it can't be told which comes first. نشق (to inhale) and شنق (to
  hang) have just the same ink. README.md doesn't name this. It does name علي and على, which are
  drawn alike too. The page warns of neither.
- **The Wall tab prints as a strip.** The browser's Print gives a band of wall 150 pixels high, with
  the controls over it, on a sheet that's otherwise blank.
- **A phone doesn't show a floating piece's row and column.** At 390 × 800 the line under the grid
  is hidden, so case 6 of the ticket can't be seen there.
- **The letter shortcuts do nothing on an Arabic keyboard layout,** which she may have just used to
  type her word. That was tried with E, R, A and `?`, by sending that layout's key events. Ctrl+Z
  and Ctrl+Shift+Z work.
- **The letter buttons in Type a word have no space.** After a click on ب, the space bar presses it
  again, so ب, space, ن gives ببن.
