// Undo and Redo.
import extra/undo
import ../rules/versions { Version }
import ./editing
import ./playback
import ./recording
import ./workshop

var history = undo.History<Version>.new()

// Undo ends a recording first, which makes a step for it to take back.
pub live can_go_back = @history.can_undo() or recording.so_far is not none
pub live can_go_forward = @history.can_redo()

pub fn add_step(before: Version) { @history.record(before) }

pub fn forget_steps() { @history.clear() }

pub fn go_back() {
  recording.stop(recording.now())
  var earlier = copy workshop.version
  if @history.undo(edit earlier) { go_to(earlier) }
}

pub fn go_forward() {
  // A new phrase leaves nothing to redo, but Redo still damps.
  had_step = @history.can_redo()
  recording.stop(recording.now())
  var later = copy workshop.version
  @history.redo(edit later)
  if had_step { go_to(later) }
}

// The same recording plays on, so that she can compare two designs.
fn go_to(other: Version) {
  if not other.shares_recording_with(workshop.version) { playback.stop() }
  workshop.go_to(other)
  workshop.save()
  editing.start_afresh()
}
