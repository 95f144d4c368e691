// The hands that are on the instrument.
import ../physics/hands { Exciter, Stroke, Touch }
import ../rules/holds { Holder, Holds, Key }
import ../rules/instrument { Place }
import ../rules/parts { PartId }
import ../rules/shapes { Percent, Spot }
import ./engine
import ./joining
import ./recording { Stamp }
import ./workshop

pub var exciter = Exciter.mallet
pub var force: Percent = 60
pub var holds = Holds()

// Ids are reused, so a stroke that outlasted its part would play the next one to be added.
tested claim @holds.strokes().all(stroke => workshop.design.part(stroke.place.part) is not none)
tested claim if workshop.design.parts.is_empty() { @holds.keys.is_empty() }

pub fn choose(chosen: Exciter) {
  @exciter = chosen
  joining.put_down()
}

pub fn set_force(percent: Percent) { @force = percent }

pub fn press(pointer: Int, place: Place, at: Stamp) {
  if play(:pointer(pointer), place, at) is some(stroke) { @holds.press(pointer, stroke) }
}

pub fn press_key(key: Key, place: Place, at: Stamp) {
  stroke = play(:keys, place, at)
  @holds.press_key(key, stroke)
}

// Returns the stroke that's to be held, or none for a blow, which ends by itself.
fn play(holder: Holder, place: Place, at: Stamp) -> Stroke? {
  touch = Touch { exciter: @exciter, place, force: @force }
  engine.wake()
  recording.touch(holder, touch, @holds, at)
  if @exciter != :mallet { return touch }
  engine.strike(touch)
  none
}

// Every slide and release goes through here, so that a recording can't miss one.
fn change_holds(at: Stamp, make_change: fn(edit Holds)) {
  var changed = @holds
  make_change(edit changed)
  @holds = changed
  recording.follow(@holds, at)
}

pub fn slide(pointer: Int, spot: Spot, at: Stamp) {
  change_holds(at, it => it.slide(pointer, spot))
}

pub fn slide_keys(place: Place) { change_holds(recording.now(), it => it.slide_keys(place)) }

pub fn lift(pointer: Int, at: Stamp) {
  change_holds(at, it => it.lift(pointer))
  engine.allow_sound()
}

pub fn release_key(key: Key, at: Stamp) {
  change_holds(at, it => it.release_key(key))
  engine.allow_sound()
}

pub fn forget(part: PartId) {
  change_holds(recording.now(), it => it.forget(part))
  recording.forget(part)
}

pub fn release_keys() { change_holds(recording.now(), it => it.release_keys()) }

pub fn release_all() { change_holds(recording.now(), (edit it) => it = Holds()) }

pub fn damp() {
  release_all()
  engine.damp()
}

// A button or a key that's let go in another window is never reported.
task release_on_leaving {
  loop {
    await Window.wait_for(["blur", "visibilitychange"])
    release_all()
  }
}
