// The grid that the student paints on, with a pointer or the keys.
import ../arranging
import ../commands
import ../workbench
import ./cursor { grid_cursor, nearest_cell }
import ./holding
import ./layers { Layers }
import ./legend { Legend }
import ./panning { Easel, Viewpoint }
import ./piece_layers { Area, PieceLayers }
import ./pointer
import ./readout { Readout }
import ./scene
import ./shapes
import ./strut { Strut }

pub view Board() {
  var viewpoint = Viewpoint {}
  live cursor = grid_cursor()

  // Space uses the tool, and the arrows drag it for as long as Shift is held. While there's a piece
  // the plain arrows move that, so in Arrange they move just the cursor if Ctrl is held.
  fn use_key(event: KeyEvent) {
    if workbench.hand == :pan or holding.holder is :pointer(_) { return }
    has_piece = arranging.piece is not none
    is_modified = event.ctrl or event.meta or event.alt
    if commands.arrow(event.key) is some(direction) {
      if is_modified and workbench.hand != :arrange { return }
      if arranging.is_floating or (has_piece and not event.shift and not is_modified) {
        @cursor.aim_at(@cursor.spot.step(direction))
        arranging.move(direction.dx, direction.dy)
      } else {
        if event.shift { press_by_key() } else { lift_by_key() }
        @cursor.aim_at(nearest_cell(@cursor.spot.step(direction)))
        workbench.drag_to(@cursor.spot)
      }
    } else if not is_modified and (event.key == " " or (event.key == "Enter" and not has_piece)) {
      if not event.repeat {
        press_by_key()
        lift_by_key()
      }
    } else {
      return
    }

    @viewpoint = panning.following(@viewpoint.zoom, @cursor.sight)

    // In a small window, part of the frame may itself be scrolled out of sight.
    Window.scroll_into_view("sight")
    event.prevent_default()
    event.stop_propagation()
  }

  fn press_by_key() { holding.begin_drag(:keys, @cursor.spot) }

  fn lift_by_key() {
    if holding.holder is :keys { workbench.end_drag() }
  }

  <Easel viewpoint={edit @viewpoint}>
    <svg
      id="board"
      class="board"
      class.movable={workbench.hand == :pan}
      viewBox="{scene.shown.left} {scene.shown.top} {scene.shown.width()} {scene.shown.height()}"
      style.--columns={scene.shown.width()}
      style.--rows={scene.shown.height()}
      role="application"
      tabindex="0"
      aria-label="Grid"
      aria-describedby="tool-hint"
      on.pointerdown={pointer.press(event, @cursor, @viewpoint.zoom)}
      on.pointermove={pointer.move(event, @cursor, @viewpoint.zoom)}
      on.pointerup={pointer.lift(event)}
      on.pointercancel={pointer.cancel(event)}
      on.dblclick={pointer.double_click(event)}
      on.keydown={use_key(event)}
      on.keyup={if event.key == "Shift" { lift_by_key() }}
      on.blur={lift_by_key()}
    >
      <Drawing cursor={@cursor}/>
    </svg>
  </Easel>
  <footer class="desk-foot">
    <Readout cursor={@cursor}/>
    <Legend/>
  </footer>
  <Strut/>
}

view Drawing(cursor: grid_cursor) {
  // A box may begin anywhere around the panel.
  if workbench.hand == :arrange { <Area class="surround" box={scene.shown.widened(1000)}/> }
  if scene.will_grow { <Area class="growth" box={scene.grown}/> }
  <Layers panel={scene.panel}/>
  <PieceLayers/>
  <Area id="sight" fill="none" box={cursor.sight}/>
  if scene.floating is none {
    <path class="cursor" d={shapes.cells(workbench.design.copies(cursor.spot))}/>
  }
}
