// The spots that a joint may be suggested at. The table is worked out and checked when the page is
// built, so a bad spot, or a resonance with none, would stop the build.
import ./shapes { Kind, Mode, Spot, mode_count }
import ./still_points

// The highest resonances of a string or a tube have a still point every 50 thousandths, so no spot
// is more than 25 from one.
const clearance = 24.0

// The resonance moves fully there, by its own shape, and the textbook has no still point near it.
pub fn is_peak(kind: Kind, mode: Mode, spot: Spot) -> Bool {
  kind.liveliness(mode, spot) == 100 and still_points.distance(kind, mode, spot) >= clearance
}

type Peaks { kind: Kind, by_mode: List<List<Spot>> }
  where by_mode.size == mode_count and every mode, spots in by_mode {
    not spots.is_empty() and spots.all(spot => is_peak(kind, mode, spot))
  }

fn Peaks.new(kind: Kind) -> Peaks {
  Peaks { kind, by_mode: List.filled_by(mode_count, mode => kind.peaks(mode)) }
}

type Table = List<Peaks> where it.map(peaks => peaks.kind) == Kind.all

const all: Table = Kind.all.map(kind => Peaks(kind))

pub fn of(kind: Kind, mode: Mode) -> [Spot] {
  claim never panics
  claim not result.is_empty() and every spot in result { is_peak(kind, mode, spot) }

  all[Int(kind)].by_mode[mode]
}
