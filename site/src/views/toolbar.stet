// The tools above the bench.
import icons { Icon }
import widgets/menus
import ../physics/hands { Exciter }
import ../rules/shapes { Kind }
import ../state/editing
import ../state/engine
import ../state/joining
import ../state/playing
import ../state/transport
import ../state/workshop
import ./tags

pub view Toolbar() {
  <div class="row toolbar">
    <div class="segmented" role="group" aria-label="Tool">
      <ExciterButton exciter={:mallet}><Icon name={icons.gavel}/>"Mallet"</ExciterButton>
      <ExciterButton exciter={:bow}><Icon name={icons.audio_waveform}/>"Bow"</ExciterButton>
      <ExciterButton exciter={:breath}><Icon name={icons.wind}/>"Breath"</ExciterButton>
      <button
        aria-pressed={joining.is_on}
        disabled={not editing.has_room_for_joint}
        on.click={joining.pick_up()}
      >
        <Icon name={icons.spline}/>"Spring"
      </button>
    </div>
    <label class="force">
      "Force"
      <input
        type="range"
        min="0"
        max="100"
        value={playing.force}
        on.input={playing.set_force(value)}
      />
    </label>
    <AddMenu/>
    <button class="ghost end" aria-label="Damp" on.click={transport.damp(event.time_stamp)}>
      <Icon name={icons.hand}/><span class="wide-only">"Damp"</span>
    </button>
    <button
      class="ghost icon"
      aria-label="Mute"
      data-tip="Mute"
      aria-pressed={engine.is_muted}
      on.click={transport.toggle_mute(event.time_stamp)}
    >
      <Icon name={if engine.is_muted { icons.volume_x } else { icons.volume_2 }}/>
    </button>
  </div>
  if engine.has_no_audio {
    <p class="alert warning" role="alert">
      "This browser wouldn't start the sound, but you can still watch the energy move."
    </p>
  }
}

view AddMenu() {
  <menus.Menu disabled={workshop.design.free_id() is none}>
    view label() { <Icon name={icons.plus}/>"Add a part" }
    for kind in Kind.all {
      <menus.MenuItem on.click={editing.add_part(kind, tags.size())}>{kind.title}</menus.MenuItem>
    }
  </menus.Menu>
}

view ExciterButton(exciter: Exciter, children: view()) {
  <button
    aria-pressed={playing.exciter == exciter and not joining.is_on}
    on.click={playing.choose(exciter)}
  >
    children()
  </button>
}
