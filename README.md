# Square Kufic Workbench

A web page for drawing square Kufic, the Arabic lettering of Samarkand's brickwork, in which every
stroke and gap is one cell wide. It finds what's wrong with a design, suggests ways to stretch its
letters into the empty spaces, and prints a chart for the bricklayer. It has no server.

It's written in Stet, whose pages are experimental, and it has been tried only in Chromium.

    stet run --watch                  # serves it at http://127.0.0.1:8080, with Node 22.15 or later
    stet prove --thorough             # proves the claims
    stet test --thorough --scripts    # runs the tests, some of them in Chromium
    stet release                      # writes the site to site/dist

## Using it

1. **Paint a word** on a blank grid, or **type one** in Arabic and go on from the page's alphabet.
2. **Protect** the ink and gaps that make each letter recognizable.
3. Click the strokes that may **stretch**. The page offers three ways to fill the space, and you
   accept the extensions that you like. A typed word comes already marked.
4. **Turn it four times** around a center, which you can move. Each change is then made to all four
   copies, until you unlink them.
5. See it on the **wall**, and print the **brick chart**.

The design is kept in the browser, and can be saved as a file. Press `?` for the keys.

## The rules, and what's proved

These are proved for every panel. The claims are in site/src/rules.

| Rule | Where |
|-|-|
| Suggestions never alter a protected cell, or any ink that's there. | `plans.accept`, `growth.extended` |
| They never join separate strokes, by a side or by a corner. | the same |
| They never close a new loop, or make a new thick spot, empty block or touch of corners. | the same |
| Their ink lies only against its own stroke, where that may stretch and isn't protected. | the same |
| A design passes only when no two-by-two block is all ink or all gap. A design with no such block gets no thick spot or pocket reported. | `Review.of` |
| Rotate moves every cell by a quarter turn, and a quarter turn never mirrors. | `turning.turned`, `turns_never_mirror` |
| A word that's turned four times is in the result whole and the right way around, and the result looks the same after a quarter turn. | `turning.rosette` |
| A change of frame only shifts the lettering, and cuts off no ink or protected gap. | `design.reframed` |
| Laying a chart row's runs gives that row of the design, and uses just the bricks counted for it. | `bricks.rows` |

The search for suggestions isn't proved. It only proposes cells, and each is checked as it's added.
The proof is that this check is enough to keep the first four rules. `rosette` and `reframed` may
refuse, and their claims cover the times that they don't.

These are only tested:

- That the search finds anything, and how well it fills. It isn't exhaustive. It may leave a pocket
  that a person could fill, mostly where strokes stray from the grid's faint dots or letters shut a
  space in. The page says how many pockets a suggestion leaves.
- Finding accidental joins, and gathering blocks into the thick spots and pockets that are listed.
- The brushes, the numbering of strokes after each change, Undo and saving.
- That the four copies stay alike as they're edited, and that the first center offered keeps them apart.
- The alphabet. Tests check its joins and widths, but no calligrapher has checked its shapes.
- All that the page draws, including the chart's totals, and that the grid, chart and wall aren't mirrored.

## What was decided where the brief is silent

- **An accidental join** is ink that meets only at a corner, or two strokes that touch. A drag that
  begins on or beside a stroke continues it, and any other drag is a new stroke. Keep makes one
  stroke of two that were meant to meet, and that may stretch only if both could.
- **A design with an accidental join doesn't pass,** which is stricter than the brief asks.
- **Suggestions only add ink,** and nothing grows from a protected cell. They prefer to lengthen the
  ends of strokes, since a branch can be misread as a tooth.
- **Protection is from suggestions.** You can paint or erase a protected cell, which unprotects it.
- **A painted stroke is fixed** until you let it stretch.
- **A panel** is 3 to 63 cells each way, and only blocks that are wholly inside it are judged.
- **A cell is one square brick.** Rows are numbered from the bottom, and columns from the left.
- **Typed words** have no vowel signs or small hamzas, no ligature for lam and alif, and no dots
  under a final yeh. Words are set one cell apart, as letters are.
- **One design is kept at a time.** Undo goes back 100 steps, even past a new design, but not past a
  reload or a change in another tab.

## The code

site/src/rules has the rules, with no page in them. workbench.stet, suggesting.stet, stage.stet and
commands.stet hold the state, and site/src/views draws it. The letters are drawn in
site/src/rules/alphabet.txt.

The page uses Stet's look, icons, dialogs, tabs, popover, toasts, tooltips, shortcuts and file
button, with extra/undo, extra/zoomable and extra/data_table. It leaves extra/panes, since the notes
need just one width and go under the grid on a phone. It also leaves extra/data_table/grid, since
the board is a picture to paint on and not a table of records.
