import widgets/toasts
import widgets/tooltips
import ./state/notes
import ./views/bench { Bench }
import ./views/history { EnergyHistory }
import ./views/inspector { Inspector }
import ./views/keys { Keys }
import ./views/masthead { Masthead }
import ./views/resonances { Resonances }
import ./views/toolbar { Toolbar }

fn key_down(event: KeyEvent) {
  if event.repeat or event.in_text_field or event.ctrl or event.meta or event.alt { return }
  notes.press(notes.key_for(event) else return)
}

view Page() {
  <div
    class="app dark"
    on.keydown={key_down(event)}
    on.keyup={notes.release(notes.key_for(event) else return)}
  >
    <Masthead/>
    <main class="stage">
      <Toolbar/>
      <Bench/>
      <div class="strips"><Keys/><EnergyHistory/></div>
    </main>
    <aside class="panels">
      <Inspector/>
      <Resonances/>
    </aside>
    <toasts.ToastList/>
    <tooltips.Tooltips/>
  </div>
}
