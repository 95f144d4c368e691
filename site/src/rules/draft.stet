// A phrase that's still being recorded.
import ../physics/hands { Stroke, Touch }
import ./holds { Holder, Holds }
import ./parts { PartId }
import ./phrase { Beat, Cue, Phrase, longest }
import ./pitch { Semitones }

// A stroke has a holder until it's let go, and a blow never has one.
data Entry { cue: Cue, holder: Holder? }

// `now` is how far the recording has got.
pub type Draft { entries: List<Entry> = [], pub readonly now: Beat = 0 }

pub fn Draft.new() -> Draft {
  claim every part: Int { not result.touches(part) }

  Draft {}
}

pub fn Draft.touches(self, part: Int) -> Bool {
  @entries.any(entry => entry.cue.touch.place.part == part)
}

pub fn Draft.is_empty(self) -> Bool { @entries.is_empty() }

pub fn Draft.is_full(self) -> Bool { @now == longest }

// Time goes on, and the strokes that are held go on with it. It never goes back.
pub fn Draft.reach(edit self, beat: Int) {
  claim every part: Int {
    if @touches(part) { old @touches(part) }
  }

  @now = beat.clamp(@now, longest)
  for edit entry in @entries {
    if entry.holder is not none { entry.cue.end = max(entry.cue.end, @now) }
  }
}

// Takes down a blow, or a stroke in place of the one that its holder had.
pub fn Draft.touch(edit self, holder: Holder, touch: Touch, semitones: Semitones) {
  claim every part: Int {
    if @touches(part) { old @touches(part) or part == touch.place.part }
  }

  if @is_full() { return }
  cue = Cue { start: @now, end: @now + 1, touch, semitones, slides: [] }
  if touch.exciter == :mallet { return @entries.push(Entry { cue, holder: none }) }
  for edit entry in @entries {
    if entry.holder == holder { entry.holder = none }
  }

  @entries.push(Entry { cue, holder })
}

// Takes down whichever strokes have slid, or have been let go.
pub fn Draft.follow(edit self, latest: Holds) {
  claim every part: Int {
    if @touches(part) { old @touches(part) }
  }

  for edit entry in @entries {
    holder = copy entry.holder else continue
    if latest.stroke_of(holder) is some(stroke) {
      slide(edit entry.cue, @now, stroke)
    } else {
      entry.holder = none
    }
  }
}

// Of several moves in one beat, only the last is kept.
fn slide(edit cue: Cue, now: Beat, stroke: Stroke) {
  spot = stroke.place.spot
  if spot == cue.touch_at(now).place.spot { return }

  // allow(slow-guard): a stroke has at most one slide for each beat.
  cue.slides = cue.slides.filter(it => it.0 < now) + [(now, spot.x, spot.y)]
}

pub fn Draft.forget(edit self, removed: PartId) {
  claim every part: Int { @touches(part) == (old @touches(part) and part != removed) }

  @entries.retain(entry => entry.cue.touch.place.part != removed)
}

// The phrase if it were stopped now, where any stroke that's still held ends.
pub fn Draft.phrase(self) -> Phrase? {
  claim (result is none) == @is_empty()
  claim if result is some(made) {
    every part: Int { made.touches(part) == @touches(part) }
  }

  phrase.of(@entries.map(entry => entry.cue), @now)
}
