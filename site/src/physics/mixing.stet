// Turns the bodies' motion into a sample for each ear.
import ../rules/parts { Part, PartId, bench_width, max_parts }
import ./body { Body }
import ./faders { Faders, are_settled }
import ./hands { full_speed }

// The plain sum of the voices, for each ear: all of them, or only the soloed one.
spec fn voices(all: [Part], bodies: [Body], solo: PartId?) -> (F64, F64) {
  require bodies.size == max_parts

  part = all.last() else return (0.0, 0.0)
  (left, right) = voices(all[..all.size - 1], bodies, solo)
  if solo is some(other) and other != part.id { return (left, right) }
  (to_left, to_right) = voice(part, bodies[part.id])
  (left + to_left, right + to_right)
}

// `bodies` has a body for each part's id.
pub fn mix(all: [Part], bodies: [Body], heard: Faders) -> (F32, F32) {
  proved require bodies.size == max_parts

  claim if every part in all { bodies[part.id].is_still() } { result == (0.0, 0.0) }

  // Once a fade is over, the faders leave no trace on what's heard, and none of what isn't.
  spec plain = voices(all, bodies, heard.solo)
  claim if are_settled(heard) { identical(result, (limited(plain.0), limited(plain.1))) }

  var left = 0.0, right = 0.0
  for i, part in all {
    invariant if are_settled(heard) {
      identical((left, right), voices(all[..i], bodies, heard.solo))
    }

    if heard.notches[part.id] == 0 { continue }
    (to_left, to_right) = voice(part, bodies[part.id])
    left += heard.pass(part.id, to_left)
    right += heard.pass(part.id, to_right)
  }

  (limited(left), limited(right))
}

// Each part is heard from its side of the bench.
fn voice(part: Part, moving: Body) -> (F64, F64) {
  claim if moving.is_still() { result == (0.0, 0.0) }

  sound = 0.22 * F64(moving.sound()) / full_speed
  pan = 0.2 + 0.6 * F64(part.x) / F64(bench_width)
  (sound * (1.0 - pan), sound * pan)
}

// Bends a loud sample smoothly, so that it's never clipped.
fn limited(sample: F64) -> F32 {
  claim if sample == 0.0 { result == 0.0 }

  F32(sample / (1.0 + sample * sample).sqrt())
}
