// Takes down what she plays. A busy page runs its handlers late, so each touch comes with the time
// of its event, as a `Stamp`.
import browser
import ../physics/hands { Touch }
import ../rules/draft { Draft }
import ../rules/holds { Holder, Holds }
import ../rules/parts { PartId }
import ../rules/phrase { Beat, Phrase, beats_per_second }
import ./engine
import ./workshop

// Milliseconds, on the clock of the browser's events.
pub type Stamp = F64

// This is true from Record to Stop, and so while it waits for her first touch too.
pub var is_on = false

var first_touch: Stamp? = none
var draft = Draft()

// How far the recording has got, for the bar. It's none until her first touch.
pub var progress: Beat? = none
pub live so_far: Phrase? = phrase_at(@progress else 0)

tested claim every part in 0..parts.max_parts {
  if @draft.touches(part) { workshop.design.part(part) is not none }
}

fn phrase_at(beat: Int) -> Phrase? {
  var shown = copy @draft
  shown.reach(beat)
  shown.phrase()
}

// For whatever has no event of its own.
pub fn now() -> Stamp { window.performance.now() }

fn beat_at(at: Stamp) -> Int {
  began = @first_touch else return 0
  ((at - began) * F64(beats_per_second) / 1000.0).round().to_int_clamped()
}

pub fn start() { @is_on = true }

// `held` has what she was holding before this touch. If it's her first, that's in the phrase too.
pub fn touch(holder: Holder, touched: Touch, held: Holds, at: Stamp) {
  if not @is_on { return }
  if @first_touch is none {
    (@first_touch, @progress) = (at, 0)
    for pointer, stroke in held.by_pointer { take_down(:pointer(pointer), stroke, at) }
    if held.by_keys is some(stroke) { take_down(:keys, stroke, at) }
  }

  take_down(holder, touched, at)
}

// A stroke that goes on at another pitch counts as a new touch, but not as her first.
pub fn take_down(holder: Holder, touched: Touch, at: Stamp) {
  if @first_touch is none { return }
  @draft.reach(beat_at(at))
  @draft.touch(holder, touched, engine.transposition)
}

pub fn follow(held: Holds, at: Stamp) {
  if @first_touch is none { return }
  @draft.reach(beat_at(at))
  @draft.follow(held)
}

pub fn forget(part: PartId) { @draft.forget(part) }

// The phrase, if she were to stop then.
pub fn phrase_by(at: Stamp) -> Phrase? { phrase_at(beat_at(at)) }

// Ends the recording, and returns its phrase unless she played nothing.
pub fn finish(at: Stamp) -> Phrase? {
  made = phrase_by(at)
  (@is_on, @first_touch, @draft, @progress) = (false, none, Draft(), none)
  made
}

pub fn stop(at: Stamp) {
  if finish(at) is some(made) { workshop.keep_phrase(made) }
}

task keep_time {
  run while @first_touch is not none
  restart on @first_touch

  loop {
    await sleep(50ms)
    beat = beat_at(now())
    if beat >= phrase.longest { return stop(now()) }
    @progress = beat
  }
}
