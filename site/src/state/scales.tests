// What the keys sound like, on the synth alone.
import codec
import math
import sha256
import ../physics/hands { Exciter, Touch }
import ../physics/synth { Synth, built }
import ../physics/wav
import ../rules/examples { blow, made_of, on, phrase_of, stroke }
import ../rules/holds { Key }
import ../rules/instrument { Joint, Place }
import ../rules/parts { Part }
import ../rules/phrase { Cue }
import ../rules/pitch { Note }
import ../rules/shapes { Kind, Spot }
import ./notes

// The Fourier transform of a power of two of samples, by halving.
fn spectrum(samples: [F64]) -> List<(F64, F64)> {
  if samples.size == 1 { return [(samples[0], 0.0)] }
  half = samples.size / 2
  even = spectrum(List.filled_by(half, i => samples[2 * i]))
  odd = spectrum(List.filled_by(half, i => samples[2 * i + 1]))
  List.filled_by(samples.size, bin => {
    angle = -math.tau * F64(bin) / F64(samples.size)
    ((a, b), (c, d)) = (even[bin % half], odd[bin % half])
    (a + c * angle.cos() - d * angle.sin(), b + c * angle.sin() + d * angle.cos())
  })
}

// In about the last half second of the left ear's sound.
fn loudest_hertz(block: [F32]) -> F64 {
  size = 16_384
  last = block[block.size - 2 * size..]
  tapered =
    List.filled_by(size, i => F64(last[2 * i]) * (math.pi * F64(i) / F64(size)).sin().powi(2))
  levels = spectrum(tapered).map(((a, b)) => a.hypot(b))
  var top = 1
  for bin in 2..size / 2 {
    if levels[bin] > levels[top] { top = bin }
  }

  // With that taper, the neighbors say where it lies between two bins.
  (below, peak, above) = (levels[top - 1], levels[top], levels[top + 1])
  (F64(top) + 2.0 * (above - below) / (below + 2.0 * peak + above)) * 32_000.0 / F64(size)
}

// Holds a key for 2 s, and gives how far the loudest frequency ends up from its note.
fn cents_off(edit synth: Synth, part: Part, exciter: Exciter, key: Int) -> Int {
  note = notes.note_of(key, part)
  place = Place { part: part.id, spot: notes.usual_spot(part.kind) }
  synth.obey(:transpose(note - part.note))
  synth.obey(:hold([Touch { exciter, place, force: 60 }]))
  var block = List.filled(2 * 64_000, F32(0.0))
  synth.fill(edit block)
  pitch.cents_between(440.0 * pitch.interval(100 * (note - 69)), loudest_hertz(block))
}

// Each key is played from silence.
fn scale_on(kind: Kind, exciter: Exciter) -> List<Int> {
  List.filled_by(13, key => {
    var synth = built(made_of([Part(0, kind)]))
    cents_off(edit synth, Part(0, kind), exciter, key)
  })
}

test "on a new plate, every key gives its note, blown or bowed" {
  set_time_limit(120s)
  expect scale_on(:plate, each(Exciter.breath, :bow)).filter(cents => cents.abs() > 15) == []
}

// README.md lists where the loudest frequency isn't the key's note.
table usual_cents(kind: Kind, exciter: Exciter) -> List<Int> {
  :gong   | :bow    => [-67]
  :gong   | :breath => [-26]
  :string | :breath => [0, 1200]
  _       | _       => [0]
}

test "every kind of new part holds its pitch at every key, under either tool" {
  set_time_limit(120s)
  (kind, exciter) = (each(Kind.all), each(Exciter.breath, :bow))
  for cents in scale_on(kind, exciter) {
    expect usual_cents(kind, exciter).any(usual => (cents - usual).abs() <= 15)
  }
}

test "a blown plate gives any tune's notes, at any pitch, and even if it's ringing from a blow" (
  note: Note,
  tune: (Key, Key, Key),
  struck_at: Spot?,
) {
  set_time_limit(120s)
  plate = Part { ..Part(0, :plate), note }
  var synth = built(made_of([plate]))
  if struck_at is some(spot) {
    synth.obey(:strike(Touch { exciter: :mallet, place: Place { part: 0, spot }, force: 100 }))
  }

  for key in [tune.0, tune.1, tune.2] {
    expect cents_off(edit synth, plate, :breath, key).abs() <= 15
  }
}

// A change to one of these changes how phrases that are already saved sound.
test "a phrase's blows and bows give the very samples that they always have" {
  set_time_limit(120s)
  design = made_of(
    List.filled_by(4, id => Part { ..Part(id, Kind.all[id]), ring: 10 }),
    joints: List.filled_by(3, id => Joint { from: on(id, 700), to: on(id + 1, 300) }),
  )

  var cues = List<Cue>()
  for id in 0..4 {
    cues.push(blow(id, 60 * id, semitones: id))
    cues.push(Cue {
      ..stroke(:bow, id, 60 * id + 10, 60 * id + 60),
      slides: [(60 * id + 40, 300, 400)],
    })
  }

  expect codec.hex(sha256.sha256(wav.of(design, phrase_of(cues, 240))))
    == "05080f0d3ce8a004b9cf92804fe8017d591f5c09c86b867e929dc6f70d301ecc"
}
