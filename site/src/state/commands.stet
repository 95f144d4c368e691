// What the computer's keyboard does.
import widgets/shortcuts { Command }
import ../physics/hands { Exciter }
import ./editing
import ./joining
import ./notes
import ./playback
import ./playing
import ./selection
import ./solo
import ./transport
import ./undoing

pub type Action =
  | use(Exciter)
  | spring
  | stop
  | record
  | play
  | loop_phrase
  | solo
  | undo
  | redo
  | help

pub live all = [
  Command { id: Action.use(:mallet), label: "Mallet", keys: "1" },
  Command { id: Action.use(:bow), label: "Bow", keys: "2" },
  Command { id: Action.use(:breath), label: "Breath", keys: "3" },
  Command { id: Action.spring, label: "Spring", keys: "4" },
  Command { id: Action.stop, label: "Put the spring down, or damp", keys: "escape" },
  // On some keyboard layouts, the plain letters are where the notes are.
  Command { id: Action.record, label: "Record, or stop recording", keys: "shift+r" },
  Command { id: Action.play, label: "Play the phrase, or stop it", keys: "shift+p" },
  Command { id: Action.loop_phrase, label: "Loop", keys: "shift+l" },
  // S is a note, and may be the very key that's holding the bow.
  Command { id: Action.solo, label: "Solo: hear only the selected part", keys: "shift+o" },
  Command { id: Action.undo, label: "Undo", keys: "mod+z" },
  Command { id: Action.redo, label: "Redo", keys: "mod+shift+z" },
  Command { id: Action.help, label: "This help", keys: "?" },
]

pub var shows_help = false
var listener = shortcuts.Listener()

pub fn show_help(is_shown: Bool) { @shows_help = is_shown }

pub fn key_down(event: KeyEvent) {
  if @listener.press(event, @all) is some(chosen) { return run(chosen, event) }
  if event.repeat or event.in_text_field or event.ctrl or event.meta or event.alt { return }
  notes.press(notes.key_for(event) else return, event.time_stamp)
}

pub fn key_up(event: KeyEvent) {
  // A Mac doesn't report a letter that's let go while ⌘ is down.
  if event.key == "Meta" { return playing.release_keys() }
  notes.release(notes.key_for(event) else return, event.time_stamp)
}

fn run(chosen: Action, event: KeyEvent) {
  match chosen {
    :use(exciter) => playing.choose(exciter)
    :spring => if editing.has_room_for_joint { joining.pick_up() }
    :stop => if joining.is_on { joining.put_down() } else { transport.damp(event.time_stamp) }
    :record | :play | :loop_phrase | :solo if event.repeat => {}
    :record => transport.toggle_recording(event.time_stamp)
    :play => transport.toggle_playback(event.time_stamp)
    :loop_phrase => playback.toggle_loop()
    :solo => if selection.part is some(part) { solo.toggle(part) }
    :undo => undoing.go_back()
    :redo => undoing.go_forward()
    :help => show_help(true)
  }
}
