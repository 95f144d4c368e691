// An octave of piano keys.
import ../rules/holds { Key }
import ../rules/parts { Part }
import ../rules/pitch
import ../state/engine
import ../state/notes
import ../state/playing
import ../state/pointers
import ../state/recording { Stamp }
import ../state/selection
import ./controls { PartName }

pub view Keys() {
  part = selection.part else return

  <section class="strip" aria-label="Keys">
    <h2><span class="title">"Play " <PartName part={part}/> " from the keys"</span><Shift/></h2>
    <div class="keys" on.contextmenu={pointers.refuse_menu(event)}>
      for key in 0..=12 { <PianoKey semitones={key} part={part}/> }
    </div>
  </section>
}

view Shift() {
  semitones = engine.transposition

  if semitones == 0 { return }

  way = if semitones > 0 { "up" } else { "down" }

  <span class="shift">"all parts {semitones.abs().with_noun("semitone", "semitones")} {way}"</span>
}

view PianoKey(semitones: Key, part: Part) {
  <button
    class="plain"
    class.black={semitones is 1 | 3 | 6 | 8 | 10}
    class.down={playing.holds.keys.has(semitones)}
    aria-label={pitch.note_name(notes.note_of(semitones, part))}
    on.pointerdown={if event.button == 0 { notes.press(semitones, event.time_stamp) }}
    on.pointermove={}
    on.pointerup={notes.release(semitones, event.time_stamp)}
    on.pointercancel={notes.release(semitones, event.time_stamp)}
    on.click={if event.click_count == 0 { play_briefly(semitones, event.time_stamp) }}
  >
    {notes.letters[semitones]}
  </button>
}

// Enter, or a screen reader, gives a click with no press or release around it.
action play_briefly(key: Key, at: Stamp) {
  overlap if running

  notes.press(key, at)
  await sleep(400ms)
  notes.release(key, recording.now())
}
