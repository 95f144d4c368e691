// The line of advice on the bench, and the longer explanation.
import widgets/dialog
import widgets/shortcuts
import ../physics/hands { Exciter }
import ../rules/presets { Preset }
import ../state/commands
import ../state/joining
import ../state/playing
import ../state/workshop

table how_to_use(exciter: Exciter) -> Str {
  :mallet => "Press anywhere on a part to strike it. Each spot has its own voice."
  :bow    => "Press and hold on a part to bow it. Slide along to find other voices."
  :breath => "Press and hold on a part to blow. A tube speaks best at its closed end."
}

fn hint() -> Str {
  if joining.start is not none { return "Now choose a spot on another part." }
  if joining.is_on {
    return "Drag from a spot on one part to a spot on another, or press Enter on their tags."
  }

  for preset in Preset.all {
    if preset.exciter == playing.exciter and preset.build() == workshop.design {
      return presets.what_to_try(preset)
    }
  }

  how_to_use(playing.exciter)
}

pub view Hint() {
  <p class="hint" role="status">{hint()}</p>
}

pub view Help() {
  <dialog.Dialog class="help" aria-label="How it works" on.close={commands.show_help(false)}>
    // Otherwise Close would get the focus, and the help would open at its end.
    <h2 tabindex="-1" autofocus>"How it works"</h2>
    <p>
      "No sound here is sampled. Each part is up to twenty resonances, and each spring pulls on both of its ends, 32,000 times a second. The glow is that same motion."
    </p>
    <p>
      <b>"Build."</b>
      " Add parts, move them by their name tags, and join them with the spring. Drag a spring's pin to move it, or press its number to set it exactly."
    </p>
    <p>
      <b>"Couple."</b>
      " A soft spring passes mostly the resonances that two parts share. Sand marks the still points of the one that you've chosen, where a joint would pass next to none of it. The dotted line shows where both parts move the most, and “Coupled” says how near your best joint comes to that, less whatever a joint that pulls the other way cancels. A stiff spring mixes everything, and bends the pitch, so the advice tries its joint in the whole instrument. What it “passes” is the most of the resonance's energy that the second part holds within 0.3 s."
    </p>
    <p>
      <b>"Solo."</b>
      " To hear what a part's joints bring it, select it, press Solo, and play another. Only the soloed part is heard, while the glow, the shares, the chart and the advice still show them all. Solo again, or Hear all, ends it, and so does removing the part or opening another instrument. It lasts through Undo and Redo, and isn't kept in the instrument, its phrase or a link."
    </p>
    <p>
      <b>"Record."</b>
      " Record waits for your first touch, and takes down your playing until you press Stop, for up to 30 seconds. Play performs that phrase on the instrument as it is now. With Loop on, you can build and play along, and use Undo and Redo to compare two designs. Stop lets the instrument ring out. Damp, Mute, hiding the tab and opening another instrument also stop the phrase, or a recording. A new phrase replaces the old one, and a part that's removed takes its touches with it."
    </p>
    <p>
      <b>"Keep."</b>
      " The phrase is saved with the instrument, and a link carries both unless it would be too long. Opening another instrument puts yours aside, in the Instruments menu, where you can also delete it. Save sound downloads one pass as a WAV file, from silence until the instrument is at rest. During a solo, the file has only that part."
    </p>
    <shortcuts.Sheet commands={commands.all}/>
    <footer><button class="primary" on.click={commands.show_help(false)}>"Close"</button></footer>
  </dialog.Dialog>
}
