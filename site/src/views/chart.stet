// The sheet that a bricklayer works from.
import fields
import icons { Icon }
import extra/data_table
import ../rules/bricks { Row, Run }
import ../rules/panel { Panel }
import ../workbench
import ./findings { Verdict }
import ./shapes

pub view Chart() {
  live panel = workbench.settled.panel
  live rows = bricks.rows(@panel)

  <article class="chart">
    <header>
      <hgroup>
        <h2>"Brick chart"</h2>
        <p>
          "{@panel.width} bricks wide and {@panel.height} high, seen from the front. Each cell is one square brick."
        </p>
      </hgroup>
      <button class="primary" on.click={Window.print()}><Icon name={icons.printer}/>"Print"</button>
    </header>
    <Verdict/>
    if not workbench.findings.pockets.is_empty() {
      <p class="muted">"Suggestions aren't counted until you accept them."</p>
    }
    <dl class="stats">
      <div><dt>"Glazed bricks"</dt><dd>{@rows.sum(row => row.glazed).with_commas()}</dd></div>
      <div><dt>"Plain bricks"</dt><dd>{@rows.sum(row => row.plain).with_commas()}</dd></div>
      <div><dt>"In all"</dt><dd>{(@panel.width * @panel.height).with_commas()}</dd></div>
    </dl>
    <Elevation panel={@panel}/>
    <h3>"Row by row"</h3>
    <p>
      "Begin with row 1, at the bottom, and lay each row from left to right. The numbers on blue are glazed bricks."
    </p>
    <RowTable rows={@rows}/>
  </article>
}

view Elevation(panel: Panel) {
  <svg
    class="elevation"
    viewBox="-2 -0.5 {panel.width + 3} {panel.height + 2}"
    role="img"
    aria-label="The bricks, with numbered rows and columns"
  >
    <path class="lettering" d={shapes.cells(panel.ink())}/>
    <path class="joints" d={shapes.grid(panel.width, panel.height)}/>
    for number in 1..=panel.height {
      <text class="row-number" x="-0.7" y={F64(panel.height - number) + 0.7}>{number}</text>
    }

    for number in 1..=panel.width {
      <text class="column-number" x={F64(number) - 0.5} y={F64(panel.height) + 0.8}>{number}</text>
    }
  </svg>
}

data Line { number: Int, glazed: Int, plain: Int }
Line is fields.Fields

view RowTable(rows: List<Row>) {
  live columns = [
    data_table.column("number", "Row", sortable: false, width: 64, numeric: true),
    data_table.column("glazed", "Glazed", sortable: false, width: 80, numeric: true),
    data_table.column("plain", "Plain", sortable: false, width: 80, numeric: true),
    data_table.column("runs", "From the left", sortable: false, has_data: false),
  ]

  live lines = rows.map(row => Line { number: row.number, glazed: row.glazed, plain: row.plain })
  live table =
    data_table.table(@lines, line => "{line.number}", @columns, data_table.Query { page_size: 100 })

  <data_table.Table table={@table} label="Bricks in each row" cards={false}>
    view cell(line, field) {
      if field == "runs" {
        <Runs runs={rows.get(line.number - 1)?.runs else []}/>
      } else {
        "{@table.cell_text(line, field)}"
      }
    }
  </data_table.Table>
}

view Runs(runs: [Run]) {
  <span class="runs">
    for i, run in runs key i {
      <span
        class.glazed={run.is_glazed}
        role="img"
        aria-label="{run.length} {if run.is_glazed { "glazed" } else { "plain" }}"
      >
        {run.length}
      </span>
    }
  </span>
}
