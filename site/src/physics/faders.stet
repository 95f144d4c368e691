// How much of each part is heard. A solo turns the others down, and quickly, but never at once,
// since that would click.
import ../rules/parts { PartId, max_parts }
import ./rotation { steps_per_second }

// A fader moves one notch at each step, so it takes 10 ms from off to full.
pub const full = steps_per_second / 100
type Notch = Int where 0 <= it <= full

pub type Faders {
  pub readonly solo: PartId? = none,
  pub readonly notches: [Notch; max_parts] = [full; max_parts],
}

// This part is fully heard if it's soloed or nothing is, and otherwise isn't heard at all.
pub spec fn has_arrived(heard: Faders, part: PartId) -> Bool { notches_left(heard, part) == 0 }

pub spec fn notches_left(heard: Faders, part: PartId) -> Int {
  if heard.solo is some(other) and other != part {
    heard.notches[part]
  } else {
    full - heard.notches[part]
  }
}

pub spec fn are_settled(heard: Faders) -> Bool {
  every part: PartId { has_arrived(heard, part) }
}

pub fn Faders.new() -> Faders {
  claim result.solo is none and are_settled(result)

  Faders {}
}

pub fn Faders.aim(edit self, solo: PartId?) { @solo = solo }

fn Faders.goal(self, part: PartId) -> Notch {
  if @solo is none or @solo == part { full } else { 0 }
}

pub fn Faders.step(edit self) {
  claim @solo == old @solo
  claim every part: PartId {
    notches_left(self, part) == max(0, notches_left(old self, part) - 1)
  }

  for part in 0..max_parts { @notches[part] += (@goal(part) - @notches[part]).sign() }
}

pub fn Faders.skip_fade(edit self, part: PartId) { @notches[part] = @goal(part) }

// What's heard of a part's sound. A fade follows a curve that has no corner at either end.
pub fn Faders.pass(self, part: PartId, sound: F64) -> F64 {
  claim if @notches[part] == full { identical(result, sound) }
  claim if sound == 0.0 { result == 0.0 }

  if @notches[part] == full or sound == 0.0 { return sound }
  way = F64(@notches[part]) / F64(full)
  sound * way * way * (3.0 - 2.0 * way)
}
