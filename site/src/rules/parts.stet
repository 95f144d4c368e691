// A part of an instrument: what it is, how it's tuned, and where it lies on the bench.
import json { Json }
import ./pitch { FineTuning, Note }
import ./shapes { Kind, Mode }

pub const max_parts = 6
pub type PartId = Int where 0 <= it < max_parts

// How long a part's lowest resonance takes to fall by 60 dB, in tenths of a second.
pub type RingTime = Int where shortest_ring <= it <= longest_ring
pub const shortest_ring = 2
pub const longest_ring = 120

pub const bench_width = 1000
pub const bench_height = 600
pub type BenchX = Int where 0 <= it <= bench_width
pub type BenchY = Int where 0 <= it <= bench_height

// Resonances above this are left out.
pub const highest_hertz = 10_000.0

pub data Part is Json {
  key id: PartId,
  kind: Kind,
  note: Note,
  cents: FineTuning = 0,
  ring: RingTime,
  x: BenchX,
  y: BenchY,
}

pub fn Part.new(id: PartId, kind: Kind, x: BenchX = 500, y: BenchY = 300) -> Part {
  Part { id, kind, note: usual_note(kind), ring: usual_ring(kind), x, y }
}

// These are all overtones of one A, so that new parts have something in common.
table usual_note(kind: Kind) -> Note {
  :string        => 45
  :gong or :tube => 57
  :plate         => 64
}

table usual_ring(kind: Kind) -> RingTime {
  :string => 80
  :gong   => 110
  :plate  => 60
  :tube   => 8
}

pub fn Part.name(self) -> Text { "{@kind.title} {["A", "B", "C", "D", "E", "F"][@id]}" }

pub fn Part.hertz(self, mode: Mode) -> F64 { pitch.hertz(@note, @cents) * @kind.ratio(mode) }

// Higher resonances die sooner.
pub fn Part.ring_seconds(self, mode: Mode) -> F64 { F64(@ring) / 10.0 / @kind.ratio(mode).sqrt() }

// The frequency of each resonance that sounds, from the lowest. Playing another note scales them.
pub fn Part.resonances(self, scale: F64 = 1.0) -> List<F64> {
  List
    .filled_by(shapes.mode_count, mode => @hertz(mode) * scale)
    .filter(hertz => hertz <= highest_hertz)
}

// Returns none if that would be outside the range of the sliders, from C2 −50¢ to C6 +50¢.
pub fn Part.raised_by(self, cents: Int) -> Part? {
  spec wanted = @note * 100 + @cents + cents
  claim (result is none) == (wanted < 3550 or wanted > 8450)
  claim if result is some(raised) { raised.note * 100 + raised.cents == wanted }

  total = @note * 100 + @cents + cents
  note = (total + 50).floor_div(100).clamp(pitch.lowest_note, pitch.highest_note)
  Part { ..self, note, cents: try FineTuning.of(total - note * 100) }
}

expect Part(1, :gong).name() == "Gong B"
expect Part(0, :tube).resonances()[..3] == [220.0, 660.0, 1100.0]
expect Part(0, :tube).resonances(scale: 8.0) == [1760.0, 5280.0, 8800.0]
expect Part(0, :string).raised_by(-170) is some(Part { note: 43, cents: 30, .. })
expect Part(0, :string).raised_by(-951) is none
