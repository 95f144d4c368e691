// The design that's on the bench, which is saved in the browser.
import storage
import widgets/dialog
import widgets/toasts
import ../rules/instrument { Instrument }
import ../rules/phrase { Phrase }
import ../rules/presets { Preset }
import ../rules/versions { Version }
import ./comparing
import ./editing
import ./playback
import ./playing
import ./recording
import ./selection
import ./shelving
import ./solo
import ./transport
import ./undoing

live saved =
  storage.slot("instrument", Preset.gong_string.build(), on.outside_change: follow_other_tab())

pub var version = Version(@saved.value)
pub live design: Instrument = @version.design

// A drag or a slider's travel is under way, and all of it will be one step to undo.
var is_adjusting = false

// Makes part of a change, which `settle` finishes.
pub fn adjust(make_change: fn(edit Instrument)) {
  var changed = @design
  make_change(edit changed)
  if changed == @design { return }
  if not @is_adjusting { undoing.add_step(@version) }
  (@version, @is_adjusting) = (@version.edited_to(changed), true)
}

pub fn settle() {
  if @is_adjusting { save() }
  @is_adjusting = false
}

pub fn change(make_change: fn(edit Instrument)) {
  settle()
  adjust(make_change)
  settle()
}

// This is a step to undo even if she played just what the last phrase had.
pub fn keep_phrase(made: Phrase) {
  settle()
  step_to(@version.with_recording(made))
  save()
}

// Puts another instrument on the bench, as a step to undo, and doesn't save it.
pub fn replace_with(opened: Instrument) { step_to(@version.replaced_by(opened)) }

fn step_to(next: Version) {
  undoing.add_step(@version)
  go_to(next)
}

// This is no step to undo, and isn't saved.
pub fn go_to(next: Version) { (@version, @is_adjusting) = (next, false) }

pub fn save() { @saved.set(@design) }

pub action open(preset: Preset) {
  skip if running

  if not await leave_design() { return }
  put_on_bench(preset.build())
  playing.choose(preset.exciter)
}

pub action reopen(hers: Instrument) {
  skip if running

  if await leave_design() { put_on_bench(hers) }
}

fn put_on_bench(opened: Instrument) {
  settle()
  if opened != @design {
    replace_with(opened)
    save()
  }

  selection.select_part(0)
  comparing.compare_first_joint()
  editing.start_afresh()
}

// Puts someone else's instrument on the bench. It isn't saved until it's changed.
pub fn borrow(borrowed: Instrument) {
  replace_with(borrowed)
  comparing.compare_first_joint()
  editing.start_afresh()
}

// Undo doesn't outlast a reload, so it isn't enough to keep an instrument that's being replaced.
// Returns false, with nothing changed, if it can't be put aside and she'd rather keep it.
pub fn leave_design() -> Bool {
  now = recording.now()
  var leaving = copy @design
  if recording.phrase_by(now) is some(made) { leaving.set_phrase(made) }
  if not shelving.put_aside(leaving) {
    would_open = await dialog.confirm(
      "Your instrument can't be stored",
      detail: "This browser's storage is full or blocked. If you open another, Undo can bring yours back only until you reload. To make room, delete one that's put aside, in the Instruments menu.",
      accept: "Open anyway",
      decline: "Keep mine",
      is_destructive: true,
    )
    if not would_open { return false }
  }

  transport.stop(now)
  solo.end()
  true
}

// Undo would now erase the other tab's work, so the history goes.
fn follow_other_tab() {
  // So would saving what she was recording here, so that's put aside with its own design.
  if recording.finish(recording.now()) is some(made) {
    hers = @version.with_recording(made).design
    if not shelving.put_aside(hers) { offer_back(hers) }
  }

  playback.stop()
  go_to(Version(@saved.value))
  undoing.forget_steps()
  editing.start_afresh()
}

// The other tab has already saved over hers, so it's too late to ask.
action offer_back(hers: Instrument) {
  overlap if running

  notice = "Another tab changed the instrument, and what you were recording couldn't be stored."
  if await toasts.show_with_button(notice, "Bring it back", kind: :error, duration: 0s) {
    reopen(hers)
  }
}
