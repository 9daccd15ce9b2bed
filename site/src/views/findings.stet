// Says whether the design passes, and lists what keeps it from passing.
import icons { Icon }
import ../rules/loops { Loop }
import ../rules/panel { Spot }
import ../rules/review { Join }
import ../workbench
import ./place_names
import ./spotlight_row { SpotlightRow }

pub view Findings() {
  live thick = review.gathered(workbench.findings.thick)
  live pockets = review.gathered(workbench.findings.pockets)
  live joins = review.gathered_joins(workbench.design.panel, workbench.findings.joins)

  <section aria-label="Findings">
    <Verdict/>
    <Group
      kind="thick"
      count={@thick.size}
      one="thick spot"
      many="thick spots"
      advice="A two-by-two block here is all ink. Erase until the stroke is one cell wide."
    >
      for i, blocks in @thick key i { <Patch blocks={blocks}/> }
    </Group>
    <Group
      kind="pockets"
      count={@pockets.size}
      one="empty pocket"
      many="empty pockets"
      advice="A two-by-two block here is all gap. Stretch a stroke into it, or reserve it if you mean to leave it empty."
    >
      for i, blocks in @pockets key i { <Patch blocks={blocks} can_reserve={true}/> }
    </Group>
    <Group
      kind="joins"
      count={@joins.size + workbench.findings.loops.size}
      one="accidental join"
      many="accidental joins"
      advice="Erase a cell to part the ink. If two strokes were meant to meet, keep the join. The eye of a painted letter is a closed loop, and needs protecting before the design passes: keep it, or protect a gap in it."
    >
      for i, places in @joins key i { <JoinRow places={places}/> }
      for i, closed in workbench.findings.loops key i { <LoopRow closed={closed}/> }
    </Group>
    if not workbench.findings.reserved.is_empty() {
      <p class="advice reserved">
        "Reserved space isn't counted as a pocket. It's still all gap, so it keeps the design from passing."
      </p>
    }
  </section>
}

pub view Verdict() {
  live passes = workbench.findings.passes()

  <h2 class="verdict" class.passes={@passes} aria-live="polite">
    <Icon name={if @passes { icons.badge_check } else { icons.circle_dashed }}/>
    if @passes { "This design passes" } else { "This design doesn't pass yet" }
  </h2>
}

view Group(kind: Literal, count: Int, one: Str, many: Str, advice: Str, children: view()) {
  if count == 0 {
    <p class="finding {kind} clear"><span class="swatch"></span>"No {many}"</p>
  } else {
    <details class="found-{kind}" name="findings">
      <summary class="finding {kind}">
        <span class="swatch"></span>{count.with_noun(one, many)}
      </summary>
      <p class="advice">{advice}</p>
      <ul class="places" tabindex="-1">children()</ul>
    </details>
  }
}

view Patch(blocks: [Spot], can_reserve: Bool = false) {
  live cells = review.cells_of(blocks)
  live place = place_names.of(workbench.design.panel, blocks[0])

  <SpotlightRow cells={@cells}>
    <span tabindex="0">"From {@place}"</span>
    <small>"{@cells.size} cells"</small>
    if can_reserve {
      <button
        class="small"
        aria-label="Reserve the pocket from {@place}"
        data-ignore-double-press=""
        on.click={workbench.reserve(@cells)}
      >
        "Reserve"
      </button>
    }
  </SpotlightRow>
}

view JoinRow(places: [Join]) {
  live join = places[0]
  live place = place_names.of(workbench.design.panel, @join.from)
  live others = places.size - 1

  <SpotlightRow cells={places.flat_map(it => [it.from, it.to])}>
    <span tabindex="0">
      "At {@place}"
      if @others > 0 { ", and {@others.with_noun("more place", "more places")}" }
    </span>
    if @join.is_at_corner() {
      <small>"corners touch"</small>
    } else {
      <button
        class="small"
        aria-label={
          if @others > 0 {
            "Keep all {places.size} places of the join at {@place}"
          } else {
            "Keep the join at {@place}"
          }
        }
        data-ignore-double-press=""
        on.click={workbench.keep_join(@join)}
      >
        if @others > 0 { "Keep all" } else { "Keep" }
      </button>
    }
  </SpotlightRow>
}

view LoopRow(closed: Loop) {
  live place = place_names.of(workbench.design.panel, closed.place)

  <SpotlightRow cells={closed.gaps}>
    <span tabindex="0">"At {@place}"</span>
    <small>"closed loop"</small>
    <button
      class="small"
      aria-label="Keep the loop at {@place}"
      data-ignore-double-press=""
      on.click={workbench.keep_loop(closed.place)}
    >
      "Keep"
    </button>
  </SpotlightRow>
}
