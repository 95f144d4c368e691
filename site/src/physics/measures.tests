// Ways to measure a sound in a test. A stereo sound has its samples for the left and the right ear
// in turn.
import math

// A saved file's samples.
pub fn samples_in(file: [u8]) -> List<Int> {
  List.filled_by(
    (file.size - 44) / 2,
    i => Int(i16.wrap(file.le16(44 + 2 * i) else panic("it's in the file"))),
  )
}

// The same, from -1 to 1.
pub fn sound_in(file: [u8]) -> List<F64> { samples_in(file).map(sample => F64(sample) / 32_767.0) }

// The left ear is 0, and the right is 1.
pub fn in_ear(stereo: [F64], ear: Int) -> List<F64> {
  List.filled_by(stereo.size / 2, frame => stereo[2 * frame + ear])
}

pub fn peak(stereo: [F64], ear: Int) -> F64 {
  in_ear(stereo, ear).map(sample => sample.abs()).max() else 0.0
}

// The amplitude of one frequency in one ear's sound, by a Fourier sum.
pub fn level_of(samples: [F64], hertz: F64) -> F64 {
  var real = 0.0, imaginary = 0.0
  for i, sample in samples {
    angle = math.tau * hertz * F64(i) / 32_000.0
    real += sample * angle.cos()
    imaginary += sample * angle.sin()
  }

  2.0 * real.hypot(imaginary) / F64(samples.size)
}
