// Ways to measure a sound in a test. A stereo sound has its samples for the left and the right ear
// in turn.
import math
import ../rules/instrument { Instrument }
import ../rules/sharing { Match, Partners }
import ./synth { run, set_ringing }

// A saved file's samples.
pub fn samples_in(file: [u8]) -> List<Int> {
  List.filled_by(
    (file.size - 44) / 2,
    i => Int(i16.wrap(file.le16(44 + 2 * i) else panic("it's in the file"))),
  )
}

// The same, from -1 to 1.
pub fn sound_in(file: [u8]) -> List<F64> { samples_in(file).map(sample => F64(sample) / 32_767.0) }

// The left ear is 0, and the right is 1.
pub fn in_ear(stereo: [F64], ear: Int) -> List<F64> {
  List.filled_by(stereo.size / 2, frame => stereo[2 * frame + ear])
}

pub fn peak(stereo: [F64], ear: Int) -> F64 {
  in_ear(stereo, ear).map(sample => sample.abs()).max() else 0.0
}

// The amplitude of one frequency in one ear's sound, by a Fourier sum.
pub fn level_of(samples: [F64], hertz: F64) -> F64 {
  var real = 0.0, imaginary = 0.0
  for i, sample in samples {
    angle = math.tau * hertz * F64(i) / 32_000.0
    real += sample * angle.cos()
    imaginary += sample * angle.sin()
  }

  2.0 * real.hypot(imaginary) / F64(samples.size)
}

// What README.md says that a joint passes, on the synth that's heard. This listens for 0.3 s. To
// save time, it stops once the energy is more than `enough`.
pub fn heard_passing(
  design: Instrument,
  partners: Partners,
  pair: Match,
  enough: F64 = 1.0,
) -> F64 {
  var ringing = set_ringing(design, partners.first.id, pair.first), most = 0.0
  for _ in 0..150 {
    run(edit ringing, 2)
    most = max(most, math.sum(ringing.energies()[partners.second.id]))
    if most > enough { break }
  }

  most
}
