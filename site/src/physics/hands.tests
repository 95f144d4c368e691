import math
import ../rules/instrument { Instrument }
import ../rules/pitch
import ../rules/shapes { Kind }
import ../state/notes
import ./synth { Synth }

// The Fourier transform of a power of two of samples, by halving.
fn spectrum(samples: [F64]) -> List<(F64, F64)> {
  if samples.size == 1 { return [(samples[0], 0.0)] }
  half = samples.size / 2
  even = spectrum(List.filled_by(half, i => samples[2 * i]))
  odd = spectrum(List.filled_by(half, i => samples[2 * i + 1]))
  List.filled_by(samples.size, bin => {
    angle = -math.tau * F64(bin) / F64(samples.size)
    ((a, b), (c, d)) = (even[bin % half], odd[bin % half])
    (a + c * angle.cos() - d * angle.sin(), b + c * angle.sin() + d * angle.cos())
  })
}

// In about the last half second of the left ear's sound.
fn loudest_hertz(block: [F32]) -> F64 {
  size = 16_384
  last = block[block.size - 2 * size..]
  tapered =
    List.filled_by(size, i => F64(last[2 * i]) * (math.pi * F64(i) / F64(size)).sin().powi(2))
  levels = spectrum(tapered).map(((a, b)) => a.hypot(b))
  var top = 1
  for bin in 2..size / 2 {
    if levels[bin] > levels[top] { top = bin }
  }

  // With that taper, the neighbors say where it lies between two bins.
  (below, peak, above) = (levels[top - 1], levels[top], levels[top + 1])
  (F64(top) + 2.0 * (above - below) / (below + 2.0 * peak + above)) * 32_000.0 / F64(size)
}

fn alone(part: Part) -> Synth {
  var design = Instrument(), playing = Synth()
  design.put(part)
  playing.obey(:build(design))
  playing
}

// Holds a key as the page does, and gives how far the loudest frequency ends up from its note.
fn cents_off(edit playing: Synth, part: Part, exciter: Exciter, key: Int, seconds: Int = 2) -> Int {
  note = notes.note_of(key, part)
  place = Place { part: part.id, spot: notes.usual_spot(part.kind) }
  playing.obey(:transpose(100 * (note - part.note)))
  playing.obey(:hold([Touch { exciter, place, force: 60 }]))
  var block = List.filled(64_000 * seconds, F32(0.0))
  playing.fill(edit block)
  pitch.cents_between(pitch.hertz(note, 0), loudest_hertz(block))
}

// Each key is played from silence.
fn scale_on(kind: Kind, exciter: Exciter) -> List<Int> {
  List.filled_by(13, key => {
    var playing = alone(Part(0, kind))
    cents_off(edit playing, Part(0, kind), exciter, key)
  })
}

test "on a new plate, every key gives its note, blown or bowed" {
  set_time_limit(120s)
  expect scale_on(:plate, each(Exciter.breath, :bow)).filter(cents => cents.abs() > 15) == []
}
