// Shows the design repeated across a wall, as it would be in glazed brick.
import browser
import icons { Icon }
import ../rules/panel { Panel }
import ../workbench
import ./shapes

// The copies of the design take turns in two glazes.
table Glaze | label: Str | ground: Literal | first: Literal | second: Literal {
  registan  | "Registan" | "#e6cd9f"       | "#173f86"      | "#12939b"
  dome      | "Dome"     | "#12306b"       | "#f4efe0"      | "#45c6c4"
  kiln      | "Kiln"     | "#b5653a"       | "#f6e7c5"      | "#23283a"
}

var glaze = Glaze.registan
var is_slanted = true
var brick_pixels = 10

pub view Wall() {
  live panel = workbench.settled.panel

  <div class="wall">
    <svg role="img" aria-label="The design, repeated across a wall">
      <Bond panel={@panel}/>
      <rect width="100%" height="100%" fill="url(#bond)"/>
    </svg>
    <div class="wall-controls">
      <div class="segmented" role="group" aria-label="Glazes">
        for choice in Glaze.all {
          <button aria-pressed={choice == @glaze} on.click={@glaze = choice}>{choice.label}</button>
        }
      </div>
      <label>
        <input type="checkbox" role="switch" checked={edit @is_slanted}/>"On the diagonal"
      </label>
      <input
        type="range"
        aria-label="Brick size"
        data-tip="Brick size"
        min="4"
        max="24"
        value={edit @brick_pixels}
      />
      <button on.click={Files.download(File([picture_file(@panel, @glaze)], "square-kufic.svg"))}>
        <Icon name={icons.download}/>"Save one panel"
      </button>
      if not workbench.findings.pockets.is_empty() {
        <p class="muted">"Suggestions show here once you accept them."</p>
      }
    </div>
  </div>
}

// Four copies, one cell apart, which repeat. They're moved and turned, and never flipped.
view Bond(panel: Panel) {
  live ink = shapes.cells(panel.ink())
  live across = panel.width + 1
  live down = panel.height + 1

  <pattern
    id="bond"
    width={2 * @across}
    height={2 * @down}
    patternUnits="userSpaceOnUse"
    patternTransform="rotate({if @is_slanted { -45 } else { 0 }}) scale({@brick_pixels})"
  >
    <rect width={2 * @across} height={2 * @down} fill={@glaze.ground}/>
    for row in 0..2 {
      for column in 0..2 {
        <g transform="translate({column * @across} {row * @down})">
          <path d={@ink} fill={if row == column { @glaze.first } else { @glaze.second }}/>
        </g>
      }
    }

    <path class="mortar" d={shapes.grid(2 * @across, 2 * @down)}/>
  </pattern>
}

// One panel as an SVG file, with a margin of one cell.
fn picture_file(panel: Panel, colors: Glaze) -> Text {
  (width, height) = (panel.width + 2, panel.height + 2)
  """
    <svg xmlns="http://www.w3.org/2000/svg" viewBox="-1 -1 {width} {height}" shape-rendering="crispEdges">
    <rect x="-1" y="-1" width="{width}" height="{height}" fill="{colors.ground}"/>
    <path fill="{colors.first}" d="{shapes.cells(panel.ink())}"/>
    </svg>
    """
}
