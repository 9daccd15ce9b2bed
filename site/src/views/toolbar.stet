import icons { Icon }
import ../arranging
import ../rules/design { Design }
import ../workbench { Hand }
import ./panel_size { PanelSizeMenu }
import ./piece_bar { PieceBar }
import ./turn_dialog { TurnDialog }

pub view Toolbar() {
  <div class="toolbar">
    <div class="segmented" role="group" aria-label="Tool">
      <ToolButton hand={:brush(:ink)} label="Ink"><Icon name={icons.paintbrush}/></ToolButton>
      <ToolButton hand={:brush(:erase)} label="Erase"><Icon name={icons.eraser}/></ToolButton>
      <ToolButton hand={:brush(:protect)} label="Protect"><Icon name={icons.shield}/></ToolButton>
      <ToolButton hand={:brush(:stretch)} label="Stretch">
        <Icon name={icons.move_horizontal}/>
      </ToolButton>
      <ToolButton hand={:arrange} label="Arrange">
        <Icon name={icons.square_dashed_mouse_pointer}/>
      </ToolButton>
      <ToolButton hand={:pan} label="Pan"><Icon name={icons.hand}/></ToolButton>
    </div>
    <div class="row">
      <button
        class="ghost icon"
        aria-label="Undo"
        data-tip="Undo"
        disabled={not workbench.can_undo}
        on.click={workbench.undo()}
      >
        <Icon name={icons.undo_2}/>
      </button>
      <button
        class="ghost icon"
        aria-label="Redo"
        data-tip="Redo"
        disabled={not workbench.can_redo}
        on.click={workbench.redo()}
      >
        <Icon name={icons.redo_2}/>
      </button>
    </div>
    <PanelButtons/>
  </div>
  <p id="tool-hint" class="hint">{hint(workbench.hand)}</p>
  if workbench.hand == :arrange { <PieceBar/> }
}

view PanelButtons() {
  var is_turning = false

  <div class="row end">
    <PanelSizeMenu/>
    <button
      class="ghost icon"
      aria-label="Rotate"
      data-tip="Rotate a quarter turn"
      on.click={
        workbench.rotate()

        // After a click, Enter should put the piece down, and not turn it again.
        if arranging.piece is not none and event.click_count > 0 { Window.focus("board") }
      }
    >
      <Icon name={icons.rotate_cw}/>
    </button>
    if workbench.settled.is_fourfold {
      <button
        data-tip="For now, each change is made to all four"
        on.click={workbench.change_to(Design(workbench.settled.panel))}
      >
        <Icon name={icons.unlink}/>"Unlink the copies"
      </button>
    } else {
      <button disabled={workbench.settled.panel.ink().is_empty()} on.click={@is_turning = true}>
        <Icon name={icons.fan}/>"Turn four times"
      </button>
    }
  </div>
  if @is_turning { <TurnDialog on.close={@is_turning = false}/> }
}

view ToolButton(hand: Hand, label: Str, children: view()) {
  <button aria-pressed={workbench.hand == hand} on.click={workbench.choose_tool(hand)}>
    children() {label}
  </button>
}

table hint(hand: Hand) -> Str {
  :brush(:ink)     => "Drag to paint. Begin on or beside a stroke to continue it. Strokes that follow the faint dots fill best."
  :brush(:erase)   => "Drag over ink to take it away."
  :brush(:protect) => "Mark the ink and gaps that make a letter recognizable. No suggestion changes them or grows from them."
  :brush(:stretch) => "Click a stroke to let it stretch, and again to fix it."
  :arrange         => "Click strokes or drag a box to pick them. Move the piece by a drag or the arrows. Ctrl with an arrow moves just the cursor."
  :pan             => "Zoom in with the buttons or a pinch, and drag to move around."
}
