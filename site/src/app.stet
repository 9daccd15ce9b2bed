import widgets/tooltips
import ./views/board { Board }
import ./views/findings { Findings }
import ./views/suggestions { Suggestions }
import ./views/toolbar { Toolbar }

view Page() {
  <div class="app">
    <header class="masthead">
      <h1>"Square Kufic Workbench"</h1>
    </header>
    <main class="bench">
      <section class="desk" aria-label="Drawing">
        <Toolbar/>
        <Board/>
      </section>
      <aside class="notes">
        <Findings/>
        <Suggestions/>
      </aside>
    </main>
    <tooltips.Tooltips/>
  </div>
}
