@import "stet/look";

@palette { color: #1b5aa6; gray: warm }

/* The colors of the brickwork, which are the same by day and by night. */
:root {
  --brick: #eddcb9;
  --joint: #6b4f2438;
  --navy: #1b2540;
  --cobalt: #1b5aa6;
  --turquoise: #2fb5b4;
  --gold: #f2b632;
  --clay: #b04a12;
  --red: #e5382f;
  --magenta: #e637c1;
  --lime: #c8ff3d;
  --table: light-dark(#f6f0e4, #16151a);
  --font-heading: "Iowan Old Style", "Palatino Linotype", Palatino, Georgia, serif;
}

.app {
  display: grid;
  grid-template: auto minmax(0, 1fr) / minmax(0, 1fr);
  height: 100dvh;
}

.masthead {
  display: flex;
  flex-wrap: wrap;
  align-items: center;
  gap: 0.25rem 1.5rem;
  padding: 0.5rem 1.25rem;
  border-bottom: 1px solid var(--border);
}

.masthead h1 { margin: 0; font-size: 1.25rem }

.masthead [role="tablist"] { margin: 0; border: 0; box-shadow: none }

.stage { height: 100%; margin: 0; padding: 0; overflow-y: auto }
.bench { display: flex; min-height: 100% }

.desk {
  position: relative;
  display: flex;
  flex: 1;
  flex-direction: column;
  min-width: 0;
  padding: 0.75rem 1.25rem;
  background: var(--table);
}

.toolbar { display: flex; flex-wrap: wrap; align-items: center; gap: 0.5rem 0.75rem }
.toolbar .row { --gap: 0.25rem }

.hint, .readout { margin: 0; color: var(--muted-foreground); font-size: 0.875rem }
.hint { padding: 0.5rem 0 }

/* Its size doesn't follow its words, which would wrap the footer and so resize the grid. */
.readout { flex: 1 1 46ch; overflow: hidden; white-space: nowrap; text-overflow: ellipsis }

.piece-bar { display: flex; flex-wrap: wrap; align-items: center; gap: 0.25rem 1rem }
.piece-bar .row { --gap: 0.25rem }

/* It has room for two lines, so that the grid stays still when the words change. */
.piece-bar p {
  display: flex;
  flex: 1 1 20rem;
  align-items: center;
  min-height: 2lh;
  margin: 0;
  font-size: 0.875rem;
}

.piece-bar .refused { color: light-dark(#b3261e, #ff9a8f) }

/* The zoom buttons sit in the padding, which overlaps the footer, so they never cover a cell. In a
   low window the grid keeps its room, and the page scrolls. */
.easel {
  flex: 1;
  min-height: 18rem;
  margin-bottom: -2.5rem;
  padding-bottom: 3rem;
  container-type: size;
}

/* A view that glided after the cursor would fall cells behind a key that's held. */
.easel.following .zoomable-picture { transition: none }

/* The grid makes room for a piece only once it's let go, so until then it's drawn over the page. */
.easel.carrying .zoomable-frame { overflow: visible }

/* The pointer's place is scaled by the drawing's size, so the drawing has to fill its element. */
.board {
  --cell: min((100cqw - 1rem) / var(--columns), (100cqh - 1rem) / var(--rows), 3.5rem);
  width: calc(var(--cell) * var(--columns));
  height: calc(var(--cell) * var(--rows));
  margin: auto;
  overflow: visible;
  cursor: crosshair;
  touch-action: none;
  user-select: none;
}

.board.movable { cursor: inherit }

.ground { fill: var(--brick) }
.fixed { fill: var(--navy) }
.stretchy { fill: var(--cobalt) }
.suggested { fill: var(--turquoise); opacity: 0.55 }
.joints { fill: none; stroke: var(--joint); stroke-width: 0.05 }
.nodes { stroke: var(--joint); stroke-width: 0.16; stroke-linecap: round }
.protected { stroke: var(--gold); stroke-width: 0.22; stroke-linecap: round }

/* A pocket is tinted as well as marked, so that it shows even where the cells are tiny. */
.wash { fill: color-mix(in srgb, var(--clay) 24%, var(--brick)) }
.board .pockets { fill: var(--clay) }
.board .unfilled { fill: var(--clay); stroke: var(--navy); stroke-width: 0.07 }
.board .thick { fill: var(--red); stroke: #fff; stroke-width: 0.07 }
.board .join { fill: #fff6; stroke: var(--magenta); stroke-width: 0.16 }
.spotlight { fill: #ffa51fd9 }

.surround { fill: transparent }
.marquee { fill: #c8ff3d40; stroke: #000; stroke-width: 0.07; stroke-dasharray: 0.25 }

.growth { fill: #eddcb966; stroke: var(--muted-foreground); stroke-width: 0.06; stroke-dasharray: 0.25 }
.carrying .growth { display: none }
.trace { fill: #8d9bd6; opacity: 0.4 }
.clashes { fill: var(--red) }
.crosses { stroke: #fff; stroke-width: 0.14; stroke-linecap: round }

.held-gaps { fill: var(--brick) }
.held-fixed { fill: color-mix(in srgb, var(--navy) 80%, #fff) }
.held-stretchy { fill: color-mix(in srgb, var(--cobalt) 65%, #7cc4ff) }
.held-protected { stroke: var(--gold); stroke-width: 0.22; stroke-linecap: round }
.halo { stroke: #000; stroke-width: 0.28; stroke-linecap: square }
.outline { stroke: var(--lime); stroke-width: 0.16; stroke-linecap: square }
.copy .halo { stroke-width: 0.16 }
.copy .outline { stroke: #fff; stroke-width: 0.08 }

.cursor { display: none; fill: #fff4; stroke: #000; stroke-width: 0.07 }
.board:is(:hover, :focus-visible):not(.movable) .cursor { display: inline }

/* The notes beside the grid, which are as high as the desk and scroll by themselves. */
.notes {
  display: flex;
  flex: 0 0 21rem;
  flex-direction: column;
  gap: 1.25rem;
  padding: 1rem 1.25rem;
  overflow-y: auto;
  border-left: 1px solid var(--border);
  contain: size;
}

.notes h2 { margin: 0 0 0.5rem; font-size: 1.125rem }
.notes details { margin: 0; padding: 0; border: 0 }

.welcome {
  margin: 0;
  padding: 0.75rem;
  border-radius: var(--radius);
  background: var(--table);
  font-size: 0.875rem;
}

.verdict { display: flex; align-items: center; gap: 0.5rem }
.verdict.passes { color: light-dark(#0b7a5c, #57d6ad) }

.finding { display: flex; align-items: center; gap: 0.625rem; margin: 0; padding: 0.3rem 0 }
.finding.clear { color: var(--muted-foreground) }
.finding.clear .swatch { opacity: 0.35 }

.swatch { flex: none; width: 1rem; height: 1rem }
.thick > .swatch { background: var(--red); rotate: 45deg; scale: 0.8 }
.pockets > .swatch { background: var(--clay); rotate: 45deg; scale: 0.65 }
.joins > .swatch { border: 3px solid var(--magenta); border-radius: 50% }

.advice { margin: 0 0 0.5rem; color: var(--muted-foreground); font-size: 0.875rem }

.places { max-height: 12rem; margin: 0 0 0.5rem; padding: 0; overflow-y: auto; list-style: none }

.places li {
  display: flex;
  align-items: center;
  gap: 0.5rem;
  min-height: 2rem;
  margin: 0;
  padding: 0.125rem 0.5rem;
  border-radius: var(--radius);
  font-size: 0.875rem;
}

.places li:is(:hover, :focus-within) { background: var(--muted) }
.places li > :first-child { flex: 1 }
.places small { margin: 0; color: var(--muted-foreground) }
.places label { margin: 0; font-weight: normal }

/* A pocket's row has its place, its size and a button to fit on one line. */
.found-pockets li { gap: 0.375rem }
.found-pockets small { white-space: nowrap }
.found-pockets button { padding-inline: 0.5rem }

.offers { display: grid; grid-template-columns: repeat(3, minmax(0, 1fr)); gap: 0.375rem }

.offer {
  display: grid;
  gap: 0.25rem;
  padding: 0.25rem;
  border: 2px solid transparent;
  border-radius: var(--radius);
  font-size: 0.8125rem;
  text-align: center;
}

.offer[aria-pressed="true"] { border-color: var(--turquoise); font-weight: 600 }
.offer .picture { max-height: 6rem }
.outcome { margin: 0.75rem 0 }
.extensions { margin-top: 0.75rem }

.picture { display: block; width: 100%; height: auto }
.lettering { fill: var(--cobalt) }
.added { fill: var(--turquoise) }

.desk-foot {
  display: flex;
  flex-wrap: wrap;
  justify-content: space-between;
  align-items: center;
  gap: 0.25rem 1rem;
  min-height: 2.5rem;
  padding-right: 8rem;
}

.legend {
  display: flex;
  flex-wrap: wrap;
  gap: 0.25rem 1rem;
  margin: 0;
  padding: 0;
  font-size: 0.875rem;
}

.legend li { display: flex; align-items: center; gap: 0.375rem; margin: 0 }
.legend .swatch { outline: 1px solid var(--border) }
.key-stretchy .swatch { background: var(--cobalt) }
.key-fixed .swatch { background: var(--navy) }
.key-protected .swatch { background: radial-gradient(var(--gold) 25%, var(--cobalt) 30%) }
.key-suggested .swatch { background: color-mix(in srgb, var(--turquoise) 55%, var(--brick)) }

.help { width: 38rem }
.help h2 { outline: 0 }
.help .shortcuts { display: block; columns: 14rem; column-gap: 2rem }

.turning { width: 32rem }
.turning .picture { height: min(24rem, 45dvh) }
.pivot { fill: var(--red) }

.wording { width: 38rem }
.wording input[lang] { font-size: 1.5rem; height: auto }
.samples { display: flex; flex-wrap: wrap; gap: 0.25rem }
.samples [aria-pressed="true"] { background: var(--primary); color: var(--primary-foreground) }

.letter-keys {
  display: grid;
  grid-template-columns: repeat(auto-fill, minmax(2.3rem, 1fr));
  gap: 0.25rem;
}

.letter-keys button { min-width: 0; padding: 0; font-size: 1.125rem }
.proof { display: grid; place-items: center; height: 9rem; color: var(--muted-foreground) }
.proof .picture { height: 9rem }
.proof p { max-height: 9rem; margin: 0; overflow-y: auto; overflow-wrap: anywhere }
.wording .options { align-items: center; justify-content: space-between }
.options label { margin: 0 }
.widest { display: flex; align-items: center; gap: 0.5rem }
.widest input { width: 5rem }

/* The wall. */
.wall { position: relative; height: 100% }
.wall > svg { display: block; width: 100%; height: 100% }
.mortar { fill: none; stroke: #0003; stroke-width: 0.08 }

.wall-controls {
  position: absolute;
  inset: auto 1rem 1rem;
  display: flex;
  flex-wrap: wrap;
  align-items: center;
  justify-content: center;
  gap: 0.5rem 1.25rem;
  width: fit-content;
  margin: auto;
  padding: 0.75rem 1rem;
  border-radius: calc(2 * var(--radius));
  background: var(--background);
  box-shadow: 0 0.25rem 1.5rem #0006;
}

.wall-controls > * { margin: 0 }
.wall-controls [type="range"] { width: 7rem }

/* The brick chart. */
.chart {
  display: grid;
  grid-template-columns: minmax(0, 1fr);
  gap: 1rem;
  max-width: 56rem;
  margin: auto;
  padding: 1.5rem 1.25rem;
}

.chart > *, .chart hgroup > * { margin: 0 }
.chart > header { display: flex; align-items: start; justify-content: space-between; gap: 1rem }
.chart h2 { font-size: 1.5rem }
.chart .verdict { font-size: 1rem }

.elevation {
  width: 100%;
  max-height: 44rem;
  border-radius: var(--radius);
  background: #fff;
  break-inside: avoid;
}

.elevation .joints { stroke: #9aa3b2 }
.elevation text { fill: #333; font-size: 0.55px; text-anchor: middle }

.runs { display: flex; flex-wrap: wrap; gap: 2px; print-color-adjust: exact }

.runs span {
  min-width: 1.4rem;
  background: var(--brick);
  color: #222;
  font-size: 0.8125rem;
  text-align: center;
}

.runs .glazed { background: var(--cobalt); color: #fff; font-weight: 600 }

/* On a narrow screen the notes go under the grid, and the whole page scrolls. */
@media screen and (max-width: 56rem) {
  .masthead { padding-inline: 0.75rem }
  .bench { flex-direction: column; min-height: 0 }

  /* A scroll bar that came and went with the notes would shift the grid. */
  .stage:has(> .bench) { scrollbar-gutter: stable }
  .desk { padding-inline: 0.5rem }
  .toolbar .segmented { flex-wrap: wrap; max-width: 100% }
  .easel { flex: none; height: min(100vw * var(--shape) + 6rem, 75dvh); min-height: 0 }
  .notes { flex: none; border-left: 0; contain: none }
}

/* The grid's frame may fill a low window, so a finger needs room beside it to scroll by. */
@media screen and (max-width: 56rem) and (max-height: 36rem) and (any-pointer: coarse) {
  .easel { padding-inline: 1.5rem }
}

@media screen and (max-width: 34rem) {
  .masthead h1 { flex: 1; font-size: 1.05rem }
  .masthead .row { --gap: 0.25rem; width: 100%; order: 1 }
  .toolbar { gap: 0.5rem 0 }
  .toolbar .segmented { width: 100% }

  .toolbar .segmented button {
    flex: 1;
    flex-direction: column;
    gap: 0;
    height: auto;
    padding: 0.25rem;
  }

  .readout { display: none }
}

@media screen {
  .bench + .chart { display: none }
}

@media print {
  :root { color-scheme: light }
  .masthead, .bench:has(+ .chart), .chart button { display: none }
  .app, .stage { display: block; height: auto; overflow: visible }
  .chart { display: block; padding: 0 }
  .chart > * { margin-bottom: 0.75rem }
  .chart h3 { break-after: avoid }
}
