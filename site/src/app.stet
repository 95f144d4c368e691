import ./views/bench { Bench }
import ./views/toolbar { Toolbar }

view Page() {
  <div class="app dark">
    <header class="masthead"><h1>"Grafted Instruments"</h1></header>
    <main class="stage"><Toolbar/><Bench/></main>
  </div>
}
