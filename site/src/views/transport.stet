// The phrase: its buttons, and a bar that shows its length, its touches and how far it has got.
import browser
import icons { Icon }
import ../drawing/colors { color_of }
import ../rules/phrase { Beat, Phrase, seconds }
import ../state/playback
import ../state/recording
import ../state/saving
import ../state/transport
import ../state/workshop

pub view Transport() {
  live has_no_phrase = workshop.design.phrase is none

  <section
    class="transport"
    aria-label="Phrase"
    tabindex="-1"
    on.mount={await catch_focus(element)}
  >
    <div class="buttons">
      <button
        class="ghost"
        aria-pressed={recording.is_on}
        on.click={transport.toggle_recording(event.time_stamp)}
      >
        <Icon name={icons.circle} class="red" class.lit={recording.is_on}/>"Record"
      </button>
      <button class="ghost" disabled={@has_no_phrase} on.click={transport.play(event.time_stamp)}>
        <Icon name={icons.play} class.lit={playback.beat is not none}/>"Play"
      </button>
      <button class="ghost" on.click={transport.stop(event.time_stamp)}>
        <Icon name={icons.square}/>"Stop"
      </button>
      <button
        class="ghost"
        aria-pressed={playback.is_looped}
        disabled={@has_no_phrase}
        on.click={playback.toggle_loop()}
      >
        <Icon name={icons.repeat}/>"Loop"
      </button>
      <SaveButton has_no_phrase={@has_no_phrase}/>
    </div>
    if recording.progress is some(beat) {
      <Bar played={recording.so_far} length={phrase.longest} beat={beat}/>
    } else if recording.is_on {
      <p class="bar" role="status">"Waiting for your first touch…"</p>
    } else if workshop.design.phrase is some(played) {
      <Bar played={played} length={played.length} beat={playback.beat}/>
    } else {
      <p class="bar">"Record a phrase, to loop it while you build."</p>
    }
  </section>
}

// While nothing has the focus, as after a press on the bench, a key's handler is given a copy of
// its event. That's stamped late on a busy page, so a recording needs the focus to be somewhere.
fn catch_focus(section: HTMLElement) {
  loop {
    await until recording.is_on
    if Window.find(":focus", "id").is_empty() { section.focus(prevent_scroll: true) }
    await sleep(20ms)
  }
}

view SaveButton(has_no_phrase: Bool) {
  <button
    class="ghost"
    disabled={has_no_phrase}
    aria-busy={saving.save_sound.running}
    on.click={saving.save_sound()}
  >
    if not saving.save_sound.running { <Icon name={icons.download}/> }
    "Save sound"
  </button>
  <span class="sr-only" role="status">
    if saving.save_sound.running { "Saving the sound…" }
  </span>
}

view Bar(played: Phrase?, length: Beat, beat: Beat?) {
  reading = if beat is some(reached) {
    "{seconds(reached)} of {seconds(length)} s"
  } else {
    "{seconds(length)} s"
  }

  <div
    class="bar"
    role="progressbar"
    aria-label="The phrase"
    aria-valuemax={length}
    aria-valuenow={beat else 0}
    aria-valuetext={reading}
  >
    <svg viewBox="0 0 {length} 1" preserveAspectRatio="none">
      if played is some(drawn) { <Touches played={drawn}/> }
      if beat is some(reached) { <line x1={reached} x2={reached} y2="1"/> }
    </svg>
    <span class="time">{reading}</span>
  </div>
}

// Each part has a lane, in its own color.
view Touches(played: Phrase) {
  live lanes = workshop.design.parts.map(part => part.id)

  for i, cue in played.cues.value key i {
    part = cue.touch.place.part
    lane = @lanes.find(part) else continue
    <rect
      class="touch"
      x={cue.start}
      y={(F64(lane) + 0.2) / F64(@lanes.size)}
      width={cue.end - cue.start}
      height={0.6 / F64(@lanes.size)}
      style.color="{color_of(part)}"
    />
  }
}
