// The grid that the student paints on, with a pointer or the keys.
import ../workbench
import ./cursor { grid_cursor }
import ./keys
import ./layers { Layers }
import ./legend { Legend }
import ./panning { Easel, Viewpoint }
import ./piece_layers { Area, PieceLayers }
import ./pointer
import ./readout { Readout }
import ./scene
import ./shapes
import ./strut { Strut }

pub view Board() {
  var viewpoint = Viewpoint {}
  live cursor = grid_cursor()

  fn follow_keys() {
    @viewpoint = panning.following(@viewpoint.zoom, @cursor.sight)

    // In a small window, part of the frame may itself be scrolled out of sight.
    Window.scroll_into_view("sight")
  }

  <Easel viewpoint={edit @viewpoint}>
    <svg
      id="board"
      class="board"
      class.movable={workbench.hand == :pan}
      viewBox="{scene.shown.left} {scene.shown.top} {scene.shown.width()} {scene.shown.height()}"
      style.--columns={scene.shown.width()}
      style.--rows={scene.shown.height()}
      role="application"
      tabindex="0"
      aria-label="Grid"
      aria-describedby="tool-hint"
      on.pointerdown={pointer.press(event, @cursor, @viewpoint.zoom)}
      on.pointermove={pointer.move(event, @cursor, @viewpoint.zoom)}
      on.pointerup={pointer.lift(event)}
      on.pointercancel={pointer.cancel(event)}
      on.dblclick={pointer.double_click(event)}
      on.keydown={if keys.use_on_grid(event, @cursor) { follow_keys() }}
      on.keyup={if event.key == "Shift" { keys.lift() }}
      on.blur={keys.lift()}
    >
      <Drawing cursor={@cursor}/>
    </svg>
  </Easel>
  <footer class="desk-foot">
    <Readout cursor={@cursor}/>
    <Legend/>
  </footer>
  <Strut/>
}

view Drawing(cursor: grid_cursor) {
  // A box may begin anywhere around the panel.
  if workbench.hand == :arrange { <Area class="surround" box={scene.shown.widened(1000)}/> }
  if scene.will_grow { <Area class="growth" box={scene.grown}/> }
  <Layers panel={scene.panel}/>
  <PieceLayers/>
  <Area id="sight" fill="none" box={cursor.sight}/>
  if scene.floating is none {
    <path class="cursor" d={shapes.cells(workbench.design.copies(cursor.spot))}/>
  }
}
