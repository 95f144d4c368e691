// Opens another instrument in place of the one that's on the bench.
import ../rules/instrument { Instrument }
import ../rules/presets { Preset }
import ./comparing
import ./editing
import ./playing
import ./recording { Stamp }
import ./selection
import ./shelving
import ./solo
import ./transport
import ./workshop

pub type Source = menu | link

pub action open_preset(preset: Preset) {
  skip if running

  if await open(preset.build(), :menu) { playing.choose(preset.exciter) }
}

pub action reopen(hers: Instrument) {
  skip if running

  _ = await open(hers, :menu)
}

// Returns false, with nothing changed, if hers can't be put aside and she'd rather keep it.
pub fn open(opened: Instrument, source: Source) -> Bool {
  now = recording.now()
  var hers = copy workshop.design
  if recording.phrase_by(now) is some(made) { hers.set_phrase(made) }
  if not await shelving.put_aside_or_ask(hers) { return false }
  put_on_bench(opened, source, now)
  true
}

fn put_on_bench(opened: Instrument, source: Source, chosen_at: Stamp) {
  transport.stop(chosen_at)
  solo.end()
  match source {
    // One from the menu is saved at once, and starts with part A selected. If it's on the bench
    // already, there's nothing to undo.
    :menu => {
      workshop.settle()
      if opened != workshop.design {
        workshop.replace_with(opened)
        workshop.save()
      }

      selection.select_part(0)
    }

    // A link's is someone else's, so it isn't saved until she changes it. It's always a step to
    // undo, and the part with the same letter stays selected.
    :link => workshop.replace_with(opened)
  }

  comparing.compare_first_joint()
  editing.start_afresh()
}
