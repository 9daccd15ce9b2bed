import widgets/toasts
import widgets/tooltips
import ./views/board { Board }
import ./views/findings { Findings }
import ./views/masthead { Masthead }
import ./views/suggestions { Suggestions }
import ./views/toolbar { Toolbar }

view Page() {
  <div class="app">
    <Masthead/>
    <main class="bench">
      <section class="desk" aria-label="Drawing">
        <Toolbar/>
        <Board/>
      </section>
      <aside class="notes">
        <Findings/>
        <Suggestions/>
      </aside>
    </main>
    <toasts.ToastList/>
    <tooltips.Tooltips/>
  </div>
}
