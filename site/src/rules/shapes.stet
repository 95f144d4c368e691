// The kinds of part, the pitches of their resonances, and how each resonance moves each spot.
import json { Json }
import math { pi }
import ./gong

pub table Kind | title: Str | is_flat: Bool {
  string       | "String"   | false
  gong         | "Gong"     | true
  plate        | "Plate"    | true
  tube         | "Tube"     | false
}

pub Kind is Json

// How far across or down a part something is.
pub type Thousandths = Int where near_edge <= it <= far_edge
pub const near_edge = 0
pub const far_edge = 1000

// A point of a part, from its left and its top. A string or a tube is the same at every `y`.
pub data Spot is Json { x: Thousandths, y: Thousandths = 500 }

// A part's resonances are numbered from the lowest.
pub const mode_count = 20
pub type Mode = Int where 0 <= it < mode_count

// The plate's width over its height.
const plate_aspect = 1.45

// The half waves across and down the plate, for each of its resonances.
const plate_waves: List<(Int, Int)> = lowest_plate_waves()

fn plate_pitch(waves: (Int, Int)) -> F64 {
  (F64(waves.0) / plate_aspect).powi(2) + F64(waves.1).powi(2)
}

fn lowest_plate_waves() -> List<(Int, Int)> {
  var waves = List.filled_by(64, i => (i % 8 + 1, i / 8 + 1)).sorted_by(plate_pitch)
  waves.truncate(mode_count)
  waves
}

// A resonance's frequency, as a multiple of the lowest one's.
pub fn Kind.ratio(self, mode: Mode) -> F64 {
  match self {
    :string => F64(mode + 1)
    :tube => F64(2 * mode + 1)
    :plate => plate_pitch(plate_waves[mode]) / plate_pitch(plate_waves[0])
    :gong => gong.ratio(mode)
  }
}

// How far a resonance moves a spot, from -1 to 1. A string is held at its ends, and a plate round
// its edge. A tube is closed at the left and open at the right, and what moves is its pressure.
pub fn Kind.motion(self, mode: Mode, spot: Spot) -> F64 {
  (x, y) = (F64(spot.x) / 1000.0, F64(spot.y) / 1000.0)
  match self {
    :string => half_waves(mode + 1, x)
    :tube => (pi * (F64(mode) + 0.5) * x).cos()
    :plate => half_waves(plate_waves[mode].0, x) * half_waves(plate_waves[mode].1, y)
    :gong => gong.motion(mode, 2.0 * x - 1.0, 2.0 * y - 1.0)
  }
}

fn half_waves(count: Int, along: F64) -> F64 { (pi * F64(count) * along).sin() }

// The motion of every resonance at one spot.
pub fn Kind.motions(self, spot: Spot) -> List<F64> {
  List.filled_by(mode_count, mode => @motion(mode, spot))
}

pub type Percent = Int where 0 <= it <= 100

// This is 0 at a still point of the resonance, and 100 where it moves the most.
pub fn Kind.liveliness(self, mode: Mode, spot: Spot) -> Percent {
  (@motion(mode, spot).abs() * 100.0).round().to_int_clamped(0, 100)
}

// The liveliness, which is negative where the resonance moves the other way.
pub fn Kind.swing(self, mode: Mode, spot: Spot) -> F64 {
  F64(@liveliness(mode, spot)) * @motion(mode, spot).sign()
}

// The spots where a resonance moves the most.
pub fn Kind.peaks(self, mode: Mode) -> List<Spot> {
  points: List<(F64, F64)> = match self {
    :string => crests(mode + 1).map(x => (x, 0.5))
    :tube => List.filled_by(mode + 1, i => (F64(i) / (F64(mode) + 0.5), 0.5))
    :plate =>
      crests(plate_waves[mode].0).flat_map(x => crests(plate_waves[mode].1).map(y => (x, y)))
    :gong => gong.peaks(mode).map(((x, y)) => ((x + 1.0) / 2.0, (y + 1.0) / 2.0))
  }

  points.map(((x, y)) => Spot { x: thousandths(x), y: thousandths(y) })
}

fn crests(count: Int) -> List<F64> { List.filled_by(count, i => (F64(i) + 0.5) / F64(count)) }

pub fn thousandths(fraction: F64) -> Thousandths {
  (fraction * 1000.0).round().to_int_clamped(0, 1000)
}
