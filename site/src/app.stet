import widgets/tabs
import widgets/toasts
import widgets/tooltips
import ./commands
import ./stage
import ./views/board { Board }
import ./views/chart { Chart }
import ./views/findings { Findings }
import ./views/help { Help, Welcome }
import ./views/masthead { Masthead }
import ./views/suggestions { Suggestions }
import ./views/toolbar { Toolbar }
import ./views/wall { Wall }

view Page() {
  <div class="app" on.keydown={commands.press(event)}>
    <Masthead/>
    <main>
      <tabs.Panel id="stages" class="stage">
        match stage.current {
          :draw => <Bench/>
          :wall => <Wall/>
          :chart => <Chart/>
        }
      </tabs.Panel>
    </main>
    if commands.is_help_open { <Help/> }
    <toasts.ToastList/>
    <tooltips.Tooltips/>
  </div>
}

view Bench() {
  <div class="bench">
    <section class="desk" aria-label="Drawing">
      <Toolbar/>
      <Board/>
    </section>
    <aside class="notes">
      <Welcome/>
      <Findings/>
      <Suggestions/>
    </aside>
  </div>
}
