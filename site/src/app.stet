import widgets/tooltips
import ./views/bench { Bench }
import ./views/inspector { Inspector }
import ./views/masthead { Masthead }
import ./views/resonances { Resonances }
import ./views/toolbar { Toolbar }

view Page() {
  <div class="app dark">
    <Masthead/>
    <main class="stage">
      <Toolbar/>
      <Bench/>
    </main>
    <aside class="panels">
      <Inspector/>
      <Resonances/>
    </aside>
    <tooltips.Tooltips/>
  </div>
}
