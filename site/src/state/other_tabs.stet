// Follows a change that another tab has saved.
import widgets/toasts
import ../rules/instrument { Instrument }
import ./editing
import ./opening
import ./playback
import ./recording
import ./shelving
import ./undoing
import ./workshop

pub fn follow() {
  // Saving what she was recording here would erase the other tab's work, so that's put aside with
  // its own design.
  if recording.finish(recording.now()) is some(made) {
    var hers = copy workshop.design
    hers.set_phrase(made)
    if not shelving.put_aside(hers) { offer_back(hers) }
  }

  playback.stop()
  workshop.load()

  // Undo would erase it too.
  undoing.forget_steps()
  editing.start_afresh()
}

// The other tab has already saved over hers, so it's too late to ask.
action offer_back(hers: Instrument) {
  overlap if running

  notice = "Another tab changed the instrument, and what you were recording couldn't be stored."
  if await toasts.show_with_button(notice, "Bring it back", kind: :error, duration: 0s) {
    opening.reopen(hers)
  }
}
