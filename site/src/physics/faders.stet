// How much of each part is heard. A solo turns the others down, and quickly, but never at once,
// since that would click.
import ../rules/parts { PartId, max_parts }
import ./rotation { steps_per_second }

// A fader moves one notch at each step, so it takes 10 ms from off to full.
pub const full = steps_per_second / 100
type Notch = Int where 0 <= it <= full

pub type Faders {
  pub readonly solo: PartId? = none,
  pub readonly notches: [Notch; max_parts] = [full; max_parts],
}

pub fn Faders.new() -> Faders { Faders {} }

pub fn Faders.aim(edit self, solo: PartId?) { @solo = solo }

fn Faders.goal(self, part: PartId) -> Notch {
  if @solo is none or @solo == part { full } else { 0 }
}

pub fn Faders.step(edit self) {
  for part in 0..max_parts { @notches[part] += (@goal(part) - @notches[part]).sign() }
}

pub fn Faders.skip_fade(edit self, part: PartId) { @notches[part] = @goal(part) }

// From exactly 0 to exactly 1, by a curve that has no corner at either end.
pub fn Faders.gain(self, part: PartId) -> F64 {
  way = F64(@notches[part]) / F64(full)
  way * way * (3.0 - 2.0 * way)
}
