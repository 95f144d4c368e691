import widgets/dialog
import widgets/toasts
import widgets/tooltips
import ./state/commands
import ./state/opening
import ./state/playing
import ./state/shelving
import ./state/workshop
import ./views/bench { Bench }
import ./views/energy_chart { EnergyChart }
import ./views/help { Help, Hint }
import ./views/inspector { Inspector }
import ./views/keys { Keys }
import ./views/masthead { Masthead }
import ./views/resonances { Resonances }
import ./views/toolbar { Toolbar }
import ./views/transport { Transport }

// Another instrument is opened only once hers is safe, or she has agreed to lose it.
claim before opening.put_on_bench(_) {
  shelving.put_aside returned true or dialog.confirm returned true
}

claim before workshop.replace_with(_) {
  shelving.put_aside returned true or dialog.confirm returned true
}

claim before shelving.delete(_) { dialog.confirm returned true }

view Page() {
  // While the browser's menu is open, the page doesn't hear what's let go.
  <div
    class="app dark"
    on.keydown={commands.key_down(event)}
    on.keyup={commands.key_up(event)}
    on.contextmenu={playing.release_all()}
  >
    <Masthead/>
    <main class="stage">
      <Toolbar/>
      <Bench/>
      <Hint/>
      <Transport/>
      <div class="strips"><Keys/><EnergyChart/></div>
    </main>
    <aside class="panels">
      <Inspector/>
      <Resonances/>
    </aside>
    if commands.shows_help { <Help/> }
    <dialog.ConfirmDialog/>
    <toasts.ToastList/>
    <tooltips.Tooltips/>
  </div>
}
