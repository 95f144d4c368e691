// The design that's on the bench, which is saved in the browser.
import storage
import ../rules/instrument { Instrument }
import ../rules/phrase { Phrase }
import ../rules/presets { Preset }
import ../rules/versions { Version }
import ./other_tabs
import ./undoing

live saved =
  storage.slot("instrument", Preset.gong_string.build(), on.outside_change: other_tabs.follow())

pub var version = Version(@saved.value)
pub live design: Instrument = @version.design

// A drag or a slider's travel is under way, and all of it will be one step to undo.
var is_adjusting = false

// Makes part of a change, which `settle` finishes.
pub fn adjust(make_change: fn(edit Instrument)) {
  var changed = @design
  make_change(edit changed)
  if changed == @design { return }
  if not @is_adjusting { undoing.add_step(@version) }
  (@version, @is_adjusting) = (@version.edited_to(changed), true)
}

pub fn settle() {
  if @is_adjusting { save() }
  @is_adjusting = false
}

pub fn change(make_change: fn(edit Instrument)) {
  settle()
  adjust(make_change)
  settle()
}

// This is a step to undo even if she played just what the last phrase had.
pub fn keep_phrase(made: Phrase) {
  settle()
  step_to(@version.with_recording(made))
  save()
}

// Puts another instrument on the bench, as a step to undo, and doesn't save it.
pub fn replace_with(opened: Instrument) { step_to(@version.replaced_by(opened)) }

fn step_to(next: Version) {
  undoing.add_step(@version)
  go_to(next)
}

// This is no step to undo, and isn't saved.
pub fn go_to(next: Version) { (@version, @is_adjusting) = (next, false) }

pub fn save() { @saved.set(@design) }

pub fn load() { go_to(Version(@saved.value)) }
