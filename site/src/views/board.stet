// The grid that the student paints on, with a pointer or the keys.
import extra/zoomable { Zoom, Zoomable }
import ../arranging
import ../commands
import ../rules/bounds { Bounds }
import ../rules/landing
import ../rules/panel { Cell, Panel, Spot }
import ../workbench
import ./aiming { Press }
import ./holding
import ./layers { Layers }
import ./legend { Legend }
import ./panning
import ./piece_layers { Area, PieceLayers }
import ./shapes
import ./strut { Strut }
import ./unmeant_presses
import ./place_names

pub view Board() {
  var aim = Spot { x: 0, y: 0 }
  var zoom = Zoom()

  // The view that the keys last panned to.
  var followed: Zoom? = none

  live floating = if arranging.is_floating { arranging.piece } else { none }
  live panel = @floating?.rest.panel else workbench.design.panel
  live grown = if @floating is some(piece) {
    landing.grown_bounds(piece)
  } else {
    Bounds.of(@panel)
  }

  // What's drawn, which takes in a piece that's past an edge. If that changed in a drag, the grid
  // would slip from under the pointer.
  live scene = if holding.holder is :pointer(held) {
    held.scene
  } else if @grown == Bounds.of(@panel) {
    @grown
  } else {
    @grown.widened(1)
  }

  live size = (@scene.width(), @scene.height())
  live cursor = nearest_inside(@panel, @aim)

  // What the keys keep in view.
  live sight = @floating?.bounds() else Bounds.between(@cursor, @cursor)

  // A `key` would do this too, but would take the focus off the grid.
  task show_all {
    restart on @size, arranging.words_added

    @zoom = Zoom()
  }

  fn press(event: PointerEvent) {
    if unmeant_presses.closes_menu {
      event.stop_propagation()
      return
    }

    // On a Mac, Ctrl makes a right click, whose release the page never hears.
    if workbench.hand == :pan or event.button != 0 or event.ctrl { return }
    event.stop_propagation()
    if workbench.is_dragging { return }
    @aim = aiming.spot_under(@scene, event)

    // A browser may hand the grid a touch that's just outside it.
    if workbench.hand != :arrange and not @panel.has(@aim) { return }
    holding.begin_drag(:pointer(Press(event, @scene, @zoom)), @aim)
  }

  fn move(event: PointerEvent) {
    @aim = match holding.holder {
      :nobody => aiming.spot_under(@scene, event)
      :pointer(held) if held.pointer_id == event.id => held.spot_under(@zoom, event)
      else => return
    }

    workbench.drag_to(@aim)
  }

  fn holds_drag(event: PointerEvent) -> Bool {
    holding.holder is :pointer(held) and held.pointer_id == event.id
  }

  // Space uses the tool, and the arrows drag it for as long as Shift is held. While there's a piece
  // the plain arrows move that, so in Arrange they move just the cursor if Ctrl is held.
  fn use_key(event: KeyEvent) {
    if workbench.hand == :pan or holding.holder is :pointer(_) { return }
    has_piece = arranging.piece is not none
    is_modified = event.ctrl or event.meta or event.alt
    if commands.arrow(event.key) is some(direction) {
      if is_modified and workbench.hand != :arrange { return }
      if arranging.is_floating or (has_piece and not event.shift and not is_modified) {
        @aim = @cursor.step(direction)
        arranging.move(direction.dx, direction.dy)
      } else {
        if event.shift { press_by_key() } else { lift_by_key() }
        @aim = nearest_inside(@panel, @cursor.step(direction))
        workbench.drag_to(@cursor)
      }
    } else if not is_modified and (event.key == " " or (event.key == "Enter" and not has_piece)) {
      if not event.repeat {
        press_by_key()
        lift_by_key()
      }
    } else {
      return
    }

    @zoom = panning.showing(@zoom, @scene, @sight)
    @followed = @zoom

    // In a small window, part of the frame may itself be scrolled out of sight.
    Window.scroll_into_view("sight")
    event.prevent_default()
    event.stop_propagation()
  }

  fn press_by_key() { holding.begin_drag(:keys, @cursor) }

  fn lift_by_key() {
    if holding.holder is :keys { workbench.end_drag() }
  }

  <Zoomable
    label="The panel"
    fills={true}
    most={6.0}
    class="easel"
    class.following={@zoom == @followed}
    class.carrying={workbench.is_carrying and @zoom.scale == 1.0}
    style.--shape={F64(@scene.height()) / F64(@scene.width())}
    zoom={edit @zoom}
  >
    <svg
      id="board"
      class="board"
      class.movable={workbench.hand == :pan}
      viewBox="{@scene.left} {@scene.top} {@scene.width()} {@scene.height()}"
      style.--columns={@scene.width()}
      style.--rows={@scene.height()}
      role="application"
      tabindex="0"
      aria-label="Grid"
      aria-describedby="tool-hint"
      on.pointerdown={press(event)}
      on.pointermove={move(event)}
      on.pointerup={if holds_drag(event) { workbench.end_drag() }}
      on.pointercancel={if holds_drag(event) { workbench.drop_drag_and_spotlight() }}
      on.dblclick={if workbench.hand != :pan { event.stop_propagation() }}
      on.keydown={use_key(event)}
      on.keyup={if event.key == "Shift" { lift_by_key() }}
      on.blur={lift_by_key()}
    >
      // A box may begin anywhere around the panel.
      if workbench.hand == :arrange { <Area class="surround" box={@scene.widened(1000)}/> }
      if @grown != Bounds.of(@panel) { <Area class="growth" box={@grown}/> }
      <Layers panel={@panel}/>
      <PieceLayers/>
      <Area id="sight" fill="none" box={@sight}/>
      if @floating is none {
        <path class="cursor" d={shapes.cells(workbench.design.copies(@cursor))}/>
      }
    </svg>
  </Zoomable>
  <footer class="desk-foot">
    <p class="readout" role="status">
      if @floating is none {
        "At {place_names.of(@panel, @cursor)}: {describe(@panel.at(@cursor))}"
      } else {
        "Top left at {place_names.within(@grown, Spot { x: @sight.left, y: @sight.top })}"
      }
    </p>
    <Legend/>
  </footer>
  <Strut/>
}

fn nearest_inside(panel: Panel, spot: Spot) -> Spot {
  Spot { x: spot.x.clamp(0, panel.width - 1), y: spot.y.clamp(0, panel.height - 1) }
}

fn describe(cell: Cell) -> Text {
  kind = match cell.stroke?.may_stretch {
    none => "gap"
    some(false) => "fixed ink"
    some(true) => "ink that may stretch"
  }

  if cell.is_protected { "{kind}, protected" } else { kind }
}
