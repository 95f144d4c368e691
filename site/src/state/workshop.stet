// The design that's on the bench, and its history.
import storage
import extra/undo
import widgets/dialog
import widgets/toasts
import ../rules/instrument { Instrument }
import ../rules/phrase { Phrase }
import ../rules/presets { Preset }
import ./comparing
import ./editing
import ./playback
import ./playing
import ./recording
import ./selection
import ./shelving
import ./solo
import ./transport

live saved =
  storage.slot("instrument", Preset.gong_string.build(), on.outside_change: follow_other_tab())

pub var design: Instrument = @saved.value

// This changes whenever another recording takes the phrase's place. A phrase that loses a part's
// touches is still the same recording.
var recording_number = 0

data Version { design: Instrument, recording_number: Int }

var history = undo.History<Version>.new()

// Undo ends a recording first, which makes a step for it to take back.
pub live can_go_back = @history.can_undo() or recording.so_far is not none
pub live can_go_forward = @history.can_redo()

// A drag or a slider's travel is under way, and all of it will be one step to undo.
var is_adjusting = false

fn version() -> Version {
  Version { design: @design, recording_number: @recording_number }
}

// Makes part of a change, which `settle` finishes.
pub fn adjust(make_change: fn(edit Instrument)) {
  var changed = @design
  make_change(edit changed)
  if changed == @design { return }
  if not @is_adjusting { @history.record(version()) }
  (@design, @is_adjusting) = (changed, true)
}

pub fn settle() {
  if @is_adjusting { @saved.set(@design) }
  @is_adjusting = false
}

pub fn change(make_change: fn(edit Instrument)) {
  settle()
  adjust(make_change)
  settle()
}

// This is a step to undo even if she played just what the last phrase had.
pub fn keep_phrase(made: Phrase) {
  settle()
  @history.record(version())
  @design.set_phrase(made)
  @recording_number += 1
  @saved.set(@design)
}

pub action open(preset: Preset) {
  skip if running

  if not await leave_design() { return }
  put_on_bench(preset.build())
  playing.choose(preset.exciter)
}

pub action reopen(hers: Instrument) {
  skip if running

  if await leave_design() { put_on_bench(hers) }
}

fn put_on_bench(opened: Instrument) {
  is_other_recording = opened.phrase != @design.phrase
  change((edit it) => it = opened)
  if is_other_recording { @recording_number += 1 }
  selection.select_part(0)
  comparing.compare_first_joint()
  editing.start_afresh()
}

// Puts someone else's instrument on the bench. It isn't saved until it's changed.
pub fn borrow(borrowed: Instrument) {
  @history.record(version())
  if borrowed.phrase != @design.phrase { @recording_number += 1 }
  @design = borrowed
  comparing.compare_first_joint()
  @is_adjusting = false
  editing.start_afresh()
}

// Undo doesn't outlast a reload, so it isn't enough to keep an instrument that's being replaced.
// Returns false, with nothing changed, if it can't be put aside and she'd rather keep it.
pub fn leave_design() -> Bool {
  now = recording.now()
  var leaving = copy @design
  if recording.phrase_by(now) is some(made) { leaving.set_phrase(made) }
  if not shelving.put_aside(leaving) {
    would_open = await dialog.confirm(
      "Your instrument can't be stored",
      detail: "This browser's storage is full or blocked. If you open another, Undo can bring yours back only until you reload. To make room, delete one that's put aside, in the Instruments menu.",
      accept: "Open anyway",
      decline: "Keep mine",
      is_destructive: true,
    )
    if not would_open { return false }
  }

  transport.stop(now)
  solo.end()
  true
}

// Undo would now erase the other tab's work, so the history goes.
fn follow_other_tab() {
  // So would saving what she was recording here, so that's put aside with its own design.
  if recording.finish(recording.now()) is some(made) {
    @design.set_phrase(made)
    if not shelving.put_aside(@design) { offer_back(@design) }
  }

  playback.stop()
  @design = @saved.value
  @history.clear()
  @is_adjusting = false
  editing.start_afresh()
}

// The other tab has already saved over hers, so it's too late to ask.
action offer_back(hers: Instrument) {
  overlap if running

  notice = "Another tab changed the instrument, and what you were recording couldn't be stored."
  if await toasts.show_with_button(notice, "Bring it back", kind: :error, duration: 0s) {
    reopen(hers)
  }
}

pub fn go_back() {
  recording.stop(recording.now())
  var earlier = version()
  if @history.undo(edit earlier) { go_to(earlier) }
}

pub fn go_forward() {
  // A new phrase leaves nothing to redo, but Redo still damps.
  had_step = @history.can_redo()
  recording.stop(recording.now())
  var later = version()
  @history.redo(edit later)
  if had_step { go_to(later) }
}

// The same recording plays on, so that she can compare two designs.
fn go_to(other: Version) {
  if other.recording_number != @recording_number or other.design.phrase is none { playback.stop() }
  (@design, @recording_number) = (other.design, other.recording_number)
  @saved.set(@design)
  @is_adjusting = false
  editing.start_afresh()
}
