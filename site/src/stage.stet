// Which of the page's tabs is open.
import ./workbench

pub table Stage | label: Str {
  draw          | "Draw"
  wall          | "Wall"
  chart         | "Brick chart"
}

pub var current = Stage.draw

pub fn open(chosen: Stage) {
  if chosen == @current { workbench.drop_drag_and_spotlight() } else { workbench.let_go() }
  @current = chosen
}
