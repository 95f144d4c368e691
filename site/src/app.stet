import ./views/bench { Bench }

view Page() {
  <div class="app dark">
    <header class="masthead"><h1>"Grafted Instruments"</h1></header>
    <main class="stage"><Bench/></main>
  </div>
}
