// Turns the bodies' motion into a sample for each ear.
import ../rules/parts { Part, bench_width }
import ./body { Body }
import ./faders { Faders }
import ./hands { full_speed }

// `bodies` has a body for each part's id.
pub fn mix(all: [Part], bodies: [Body], heard: Faders) -> (F32, F32) {
  claim if every part in all { bodies[part.id].is_still() } { result == (0.0, 0.0) }

  var left = 0.0, right = 0.0
  for part in all {
    (to_left, to_right) = voice(part, bodies[part.id])
    gain = heard.gain(part.id)
    left += gain * to_left
    right += gain * to_right
  }

  (limited(left), limited(right))
}

// Each part is heard from its side of the bench.
fn voice(part: Part, moving: Body) -> (F64, F64) {
  claim if moving.is_still() { result == (0.0, 0.0) }

  sound = 0.22 * F64(moving.sound()) / full_speed
  pan = 0.2 + 0.6 * F64(part.x) / F64(bench_width)
  (sound * (1.0 - pan), sound * pan)
}

// Bends a loud sample smoothly, so that it's never clipped.
fn limited(sample: F64) -> F32 {
  claim if sample == 0.0 { result == 0.0 }

  F32(sample / (1.0 + sample * sample).sqrt())
}
