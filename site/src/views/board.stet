// The grid that the student paints on, with a pointer or the keys.
import browser
import extra/zoomable { Zoom, Zoomable }
import ../arranging
import ../commands
import ../rules/bounds { Bounds }
import ../rules/landing
import ../rules/panel { Cell, Panel, Spot }
import ../workbench
import ./frame
import ./layers { Layers }
import ./legend { Legend }
import ./panning
import ./piece_layers { Area, PieceLayers }
import ./shapes
import ./words

pub view Board() {
  // The pointer that began the latest drag, or none if the keys did.
  var pointer: Int? = none
  var aim = Spot { x: 0, y: 0 }
  var zoom = Zoom()

  // The view that the keys last panned to.
  var followed: Zoom? = none
  var is_closing_popover = false

  // The scene when the pointer went down. If it changed in a drag, the grid would slip from under
  // it.
  var pressed_scene: Bounds? = none
  live floating = if arranging.is_floating { arranging.piece } else { none }
  live panel = @floating?.rest.panel else workbench.design.panel
  live grown = if @floating is some(piece) { landing.frame(piece) } else { Bounds.of(@panel) }

  // What's drawn, which takes in a piece that's past an edge.
  live scene = if arranging.is_dragging
      and @pointer is not none
      and @pressed_scene is some(pressed) {
    pressed
  } else if @grown == Bounds.of(@panel) {
    @grown
  } else {
    @grown.widened(1)
  }

  live size = (@scene.width(), @scene.height())
  live cursor = nearest_inside(@panel, @aim)

  // What the keys keep in view.
  live sight = @floating?.bounds() else Bounds.between(@cursor, @cursor)

  // A `key` would do this too, but would take the focus off the grid.
  task show_all {
    restart on @size, arranging.words_added

    @zoom = Zoom()
  }

  // A press closes the popover before it reaches the grid, so this has to look earlier still.
  fn watch_presses() {
    window.on_pointerdown(_ => @is_closing_popover = frame.is_open(), capture: true)
  }

  fn press(event: PointerEvent) {
    if @is_closing_popover {
      event.stop_propagation()
      return
    }

    // On a Mac, Ctrl makes a right click, whose release the page never hears.
    if workbench.hand == :pan or event.button != 0 or event.ctrl { return }
    event.stop_propagation()
    if workbench.is_dragging { return }
    @pointer = event.id
    @pressed_scene = @scene
    @aim = spot_under(@scene, event)
    workbench.begin_drag(if workbench.hand == :arrange { @aim } else { @cursor })
  }

  fn move(event: PointerEvent) {
    if workbench.is_dragging and event.id != @pointer { return }
    spot = spot_under(@scene, event)
    @aim = spot
    workbench.drag_to(spot)
  }

  // Space uses the tool, and the arrows drag it for as long as Shift is held. While there's a piece
  // the plain arrows move that, so in Arrange they move just the cursor if Ctrl is held.
  fn use_key(event: KeyEvent) {
    is_busy = workbench.is_dragging and @pointer is not none
    if workbench.hand == :pan or is_busy { return }
    has_piece = arranging.piece is not none
    is_modified = event.ctrl or event.meta or event.alt
    if commands.arrow(event.key) is some(direction) {
      if is_modified and workbench.hand != :arrange { return }
      if arranging.is_floating or (has_piece and not event.shift and not is_modified) {
        @aim = @cursor.step(direction)
        arranging.move(direction.dx, direction.dy)
      } else {
        if event.shift { press_by_key() } else { lift_by_key() }
        @aim = nearest_inside(@panel, @cursor.step(direction))
        workbench.drag_to(@cursor)
      }
    } else if not is_modified and (event.key == " " or (event.key == "Enter" and not has_piece)) {
      if not event.repeat {
        press_by_key()
        lift_by_key()
      }
    } else {
      return
    }

    @zoom = panning.showing(@zoom, @scene, @sight)
    @followed = @zoom

    // In a small window, part of the frame may itself be scrolled out of sight.
    Window.scroll_into_view("sight")
    event.prevent_default()
    event.stop_propagation()
  }

  fn press_by_key() {
    @pointer = none
    if not workbench.is_dragging { workbench.begin_drag(@cursor) }
  }

  fn lift_by_key() {
    if @pointer is none { workbench.end_drag() }
  }

  <Zoomable
    label="The panel"
    fills={true}
    most={6.0}
    class="easel"
    class.following={@zoom == @followed}
    class.carrying={arranging.is_carrying and @zoom.scale == 1.0}
    style.--shape={F64(@scene.height()) / F64(@scene.width())}
    zoom={edit @zoom}
  >
    <svg
      id="board"
      class="board"
      class.movable={workbench.hand == :pan}
      viewBox="{@scene.left} {@scene.top} {@scene.width()} {@scene.height()}"
      style.--columns={@scene.width()}
      style.--rows={@scene.height()}
      role="application"
      tabindex="0"
      aria-label="Grid"
      aria-describedby="tool-hint"
      on.mount={watch_presses()}
      on.pointerdown={press(event)}
      on.pointermove={move(event)}
      on.pointerup={if event.id == @pointer { workbench.end_drag() }}
      on.pointercancel={if event.id == @pointer { workbench.drop_drag() }}
      on.dblclick={if workbench.hand != :pan { event.stop_propagation() }}
      on.keydown={use_key(event)}
      on.keyup={if event.key == "Shift" { lift_by_key() }}
      on.blur={lift_by_key()}
    >
      // A box may begin anywhere around the panel.
      if workbench.hand == :arrange { <Area class="surround" box={@scene.widened(1000)}/> }
      if @grown != Bounds.of(@panel) { <Area class="growth" box={@grown}/> }
      <Layers panel={@panel}/>
      <PieceLayers/>
      <Area id="sight" fill="none" box={@sight}/>
      if @floating is none {
        <path class="cursor" d={shapes.cells(workbench.design.copies(@cursor))}/>
      }
    </svg>
  </Zoomable>
  <footer class="desk-foot">
    <p class="readout" role="status">
      if @floating is none {
        "At {words.place(@panel, @cursor)}: {describe(@panel.at(@cursor))}"
      } else {
        "Top left at {words.place_within(@grown, Spot { x: @sight.left, y: @sight.top })}"
      }
    </p>
    <Legend/>
  </footer>
}

// It may be beyond the edge.
fn spot_under(scene: Bounds, event: PointerEvent) -> Spot {
  Spot {
    x: scene.left + cells_along(event.x / event.width, scene.width()),
    y: scene.top + cells_along(event.y / event.height, scene.height()),
  }
}

fn cells_along(share: F64, length: Int) -> Int {
  (share * F64(length)).floor().to_int() else panic("the grid has no size")
}

fn nearest_inside(panel: Panel, spot: Spot) -> Spot {
  Spot { x: spot.x.clamp(0, panel.width - 1), y: spot.y.clamp(0, panel.height - 1) }
}

fn describe(cell: Cell) -> Text {
  kind = match cell.stroke?.may_stretch {
    none => "gap"
    some(false) => "fixed ink"
    some(true) => "ink that may stretch"
  }

  if cell.is_protected { "{kind}, protected" } else { kind }
}
