// Which of the page's tabs is open.

pub table Stage | label: Str {
  draw          | "Draw"
  wall          | "Wall"
  chart         | "Brick chart"
}

pub var current = Stage.draw

pub fn open(chosen: Stage) { @current = chosen }
