import widgets/toasts
import widgets/tooltips
import ./state/commands
import ./state/playing
import ./views/bench { Bench }
import ./views/help { Help, Hint }
import ./views/history { EnergyHistory }
import ./views/inspector { Inspector }
import ./views/keys { Keys }
import ./views/masthead { Masthead }
import ./views/resonances { Resonances }
import ./views/toolbar { Toolbar }
import ./views/transport { Transport }

view Page() {
  // While the browser's menu is open, the page doesn't hear what's let go.
  <div
    class="app dark"
    on.keydown={commands.key_down(event)}
    on.keyup={commands.key_up(event)}
    on.contextmenu={playing.release_all()}
  >
    <Masthead/>
    <main class="stage">
      <Toolbar/>
      <Bench/>
      <Hint/>
      <Transport/>
      <div class="strips"><Keys/><EnergyHistory/></div>
    </main>
    <aside class="panels">
      <Inspector/>
      <Resonances/>
    </aside>
    if commands.shows_help { <Help/> }
    <toasts.ToastList/>
    <tooltips.Tooltips/>
  </div>
}
