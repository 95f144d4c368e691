// The hands that are on the instrument.
import ../physics/hands { Exciter, Stroke, Touch }
import ../rules/holds { Holds, Key }
import ../rules/instrument { Place }
import ../rules/parts { PartId }
import ../rules/shapes { Percent, Spot }
import ./engine
import ./joining
import ./workshop

pub var exciter = Exciter.mallet
pub var force: Percent = 60
pub var holds = Holds()

// Ids are reused, so a stroke that outlasted its part would play the next one to be added.
tested claim @holds.strokes().all(stroke => workshop.design.part(stroke.place.part) is not none)
tested claim if workshop.design.parts.is_empty() { @holds.keys.is_empty() }

pub fn choose(chosen: Exciter) {
  @exciter = chosen
  joining.put_down()
}

pub fn set_force(percent: Percent) { @force = percent }

pub fn press(pointer: Int, place: Place) {
  if play(place) is some(stroke) { @holds.press(pointer, stroke) }
}

pub fn press_key(key: Key, place: Place) {
  stroke = play(place)
  @holds.press_key(key, stroke)
}

// Returns the stroke that's to be held, or none for a blow, which ends by itself.
fn play(place: Place) -> Stroke? {
  touch = Touch { exciter: @exciter, place, force: @force }
  engine.wake()
  if @exciter != :mallet { return touch }
  engine.strike(touch)
  none
}

pub fn slide(pointer: Int, spot: Spot) { @holds.slide(pointer, spot) }

pub fn slide_keys(place: Place) { @holds.slide_keys(place) }

pub fn lift(pointer: Int) {
  @holds.lift(pointer)
  engine.allow_sound()
}

pub fn release_key(key: Key) {
  @holds.release_key(key)
  engine.allow_sound()
}

pub fn forget(part: PartId) { @holds.forget(part) }

pub fn release_keys() { @holds.release_keys() }

pub fn release_all() { @holds = Holds() }

pub fn hush() {
  release_all()
  engine.hush()
}

// A button or a key that's let go in another window is never reported.
task release_on_leaving {
  loop {
    await Window.wait_for(["blur", "visibilitychange"])
    release_all()
  }
}
