import browser
import page
import widgets/tabs
import widgets/toasts
import widgets/tooltips
import ./commands
import ./stage
import ./views/board { Board }
import ./views/chart { Chart }
import ./views/findings { Findings }
import ./views/help { Help, Welcome }
import ./views/keys
import ./views/masthead { Masthead }
import ./views/suggestions { Suggestions }
import ./views/toolbar { Toolbar }
import ./views/unmeant_presses
import ./views/wall { Wall }
import ./workbench

view Page() {
  <div
    class="app"
    on.mount={unmeant_presses.watch()}
    on.keydown={if not keys.use_anywhere(event) { commands.press(event) }}
  >
    <Masthead/>
    <main>
      <tabs.Panel id="stages" class="stage">
        match stage.current {
          :draw => <Bench/>
          :wall => <Wall/>
          :chart => <Chart/>
        }
      </tabs.Panel>
    </main>
    if commands.is_help_open { <Help/> }
    <toasts.ToastList/>
    <tooltips.Tooltips/>
  </div>
}

view Bench() {
  // On paper, the chart takes the bench's place. It's drawn only then, so that painting stays
  // quick.
  var is_printing = false

  fn watch_printing() {
    window.on_beforeprint(_ => {
      workbench.drop_drag_and_spotlight()

      // An open dialog is printed over the page, and a chart behind it would add blank sheets.
      @is_printing = not page.exists(":modal")
    })

    window.on_afterprint(_ => @is_printing = false)
  }

  <div class="bench" on.mount={watch_printing()}>
    <section class="desk" aria-label="Drawing">
      <Toolbar/>
      <Board/>
    </section>
    <aside class="notes">
      <Welcome/>
      <Findings/>
      <Suggestions/>
    </aside>
  </div>
  if @is_printing { <Chart/> }
}
