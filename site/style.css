@import "stet/look";

@palette { color: #1b5aa6; gray: warm }

/* The colors of the brickwork, which are the same by day and by night. */
:root {
  --brick: #eddcb9;
  --joint: #6b4f2438;
  --navy: #1b2540;
  --cobalt: #1b5aa6;
  --turquoise: #2fb5b4;
  --gold: #f2b632;
  --table: light-dark(#f6f0e4, #16151a);
  --font-heading: "Iowan Old Style", "Palatino Linotype", Palatino, Georgia, serif;
}

.app {
  display: grid;
  grid-template: auto minmax(0, 1fr) / minmax(0, 1fr);
  height: 100dvh;
}

.masthead {
  display: flex;
  flex-wrap: wrap;
  align-items: center;
  gap: 0.25rem 1.5rem;
  padding: 0.5rem 1.25rem;
  border-bottom: 1px solid var(--border);
}

.masthead h1 { margin: 0; font-size: 1.25rem }

.bench { display: flex; min-height: 0 }

.desk {
  display: flex;
  flex: 1;
  flex-direction: column;
  min-width: 0;
  padding: 0.75rem 1.25rem;
  background: var(--table);
}

.toolbar { display: flex; flex-wrap: wrap; align-items: center; gap: 0.5rem 0.75rem }
.toolbar .row { --gap: 0.25rem }

.hint, .readout { margin: 0; color: var(--muted-foreground); font-size: 0.875rem }
.hint { padding: 0.5rem 0 }

.easel { flex: 1; min-height: 0; container-type: size }

/* The pointer's place is scaled by the drawing's size, so the drawing has to fill its element. */
.board {
  --cell: min((100cqw - 1rem) / var(--columns), (100cqh - 1rem) / var(--rows), 3.5rem);
  width: calc(var(--cell) * var(--columns));
  height: calc(var(--cell) * var(--rows));
  margin: auto;
  cursor: crosshair;
  touch-action: none;
  user-select: none;
}

.board.movable { cursor: inherit }

.ground { fill: var(--brick) }
.fixed { fill: var(--navy) }
.stretchy { fill: var(--cobalt) }
.joints { fill: none; stroke: var(--joint); stroke-width: 0.05 }
.nodes { stroke: var(--joint); stroke-width: 0.16; stroke-linecap: round }
.protected { stroke: var(--gold); stroke-width: 0.22; stroke-linecap: round }

.cursor { display: none; fill: #fff4; stroke: #000; stroke-width: 0.07 }
.board:is(:hover, :focus-visible):not(.movable) .cursor { display: inline }
