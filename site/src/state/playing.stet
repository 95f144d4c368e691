// The hands that are on the instrument.
import ../physics/hands { Exciter, Stroke, Touch }
import ../rules/instrument { Place }
import ../rules/shapes { Percent }
import ./engine
import ./joining
import ./notes

// What keeps a bow or a breath going.
pub type Holder = pointer(Int) | keys

pub var exciter = Exciter.mallet
pub var force: Percent = 60
pub var held = Map<Holder, Stroke>()

pub fn choose(chosen: Exciter) {
  @exciter = chosen
  joining.put_down()
}

pub fn set_force(percent: Percent) { @force = percent }

pub fn press(holder: Holder, place: Place) {
  touch = Touch { exciter: @exciter, place, force: @force }
  if @exciter == :mallet { return engine.strike(touch) }
  @held[holder] = touch
  engine.hold(@held.values())
}

pub fn slide(holder: Holder, place: Place) {
  if edit @held.get(holder) is some(touch) { touch.place = place }
  engine.hold(@held.values())
}

pub fn release(holder: Holder) {
  @held.retain((other, _) => other != holder)
  engine.hold(@held.values())
  engine.allow_sound()
}

fn release_all() {
  @held.clear()
  notes.release_all()
  engine.hold([])
}

pub fn hush() {
  release_all()
  engine.hush()
}

// A button or a key that's let go in another window is never reported.
task release_on_leaving {
  loop {
    await Window.wait_for(["blur", "visibilitychange"])
    release_all()
  }
}
