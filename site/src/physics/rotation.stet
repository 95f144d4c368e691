// Everything in the instrument moves by rotation: a resonance turns position into velocity, and a
// spring turns velocity into stretch. The rotations are done in whole numbers and round toward
// zero, so not even a rounding error can add energy.

import math

pub const steps_per_second = 32_000

// This stands for a sine or a cosine of 1. Together with `max_level`, it keeps every product within
// the 53 bits that JavaScript multiplies quickly.
const one = 4_194_304
pub const max_level = 1_000_000_000

// A position, a velocity or a stretch, scaled so that its square is its energy.
pub type Level = Int where -max_level <= it <= max_level
type Ratio = Int where -one <= it <= one

pub type Rotation { cos: Ratio, sin: Ratio } where cos * cos + sin * sin <= one * one

// A rotation that loses some of the energy each time.
pub type Decaying = Rotation where it.decays()

pub spec fn square(n: Int) -> Int { n * n }

// At least one part in 32,000 has gone. A second of such steps leaves less than half.
pub spec fn has_decayed(before: Int, after: Int) -> Bool { after * 32_000 <= before * 31_999 }

pub fn Rotation.new(angle: F64, scale: F64 = 1.0) -> Rotation {
  Rotation { cos: ratio(angle.cos() * scale), sin: ratio(angle.sin() * scale) }
}

// One step of a vibration that falls by 60 dB, to a thousandth of its size, in `ring_seconds`.
pub fn ringing(hertz: F64, ring_seconds: F64) -> Decaying {
  steps = F64(steps_per_second)
  Rotation(math.tau * hertz / steps, scale: 0.001.pow(1.0 / (ring_seconds * steps)))
}

fn ratio(value: F64) -> Ratio { (value * F64(one)).trunc().to_int_clamped(-one, one) }

pub fn Rotation.decays(self) -> Bool {
  (@cos * @cos + @sin * @sin) * steps_per_second <= one * one * (steps_per_second - 1)
}

pub fn Rotation.turn(self, a: Level, b: Level) -> (Level, Level) {
  claim square(result.0) + square(result.1) <= square(a) + square(b)
  claim if @decays() {
    has_decayed(square(a) + square(b), square(result.0) + square(result.1))
  }

  claim if a == 0 and b == 0 { result == (0, 0) }

  (scaled_down(@cos * a + @sin * b), scaled_down(@cos * b - @sin * a))
}

fn scaled_down(product: Int) -> Level {
  claim square(result) * one * one <= square(product)

  (product / one).clamp(-max_level, max_level)
}
