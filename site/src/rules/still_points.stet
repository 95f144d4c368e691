// Where a textbook puts each resonance's still points. This is a second opinion on the shapes that
// are played, so it has its own tables, and mustn't use their formulas.
import math { pi }
import ./shapes { Kind, Mode, Spot }

// The equal patches that a plate's still lines cut it into, across and down.
const plate_patches = [
  (1, 1), (2, 1), (1, 2), (3, 1), (2, 2), (3, 2), (4, 1), (1, 3), (2, 3), (4, 2),
  (5, 1), (3, 3), (5, 2), (1, 4), (4, 3), (2, 4), (6, 1), (3, 4), (5, 3), (6, 2),
]

// A gong's still lines are diameters and circles. Each circle is at a zero of a Bessel function,
// and is given by its radius, where the rim's is 500.
table gong_figure(mode: Mode) -> (Int, List<F64>) {
  0  => (2, [])
  1  => (0, [313.8])
  2  => (3, [])
  3  => (4, [])
  4  => (1, [359.3])
  5  => (5, [])
  6  => (2, [382.9])
  7  => (0, [171.4, 393.4])
  8  => (6, [])
  9  => (3, [398.0])
  10 => (1, [224.4, 410.9])
  11 => (7, [])
  12 => (4, [408.7])
  13 => (8, [])
  14 => (2, [257.6, 422.2])
  15 => (0, [118.2, 271.3, 425.3])
  16 => (5, [416.9])
  17 => (9, [])
  18 => (3, [281.2, 430.2])
  19 => (1, [163.7, 299.7, 434.5])
}

// How far a spot is from the nearest still point, in thousandths of the part.
pub fn distance(kind: Kind, mode: Mode, spot: Spot) -> F64 {
  (x, y) = (F64(spot.x), F64(spot.y))
  match kind {
    :string => gap(x, 1000.0 / F64(mode + 1))

    // A tube's are half a wave apart, counting from the open end.
    :tube => gap(1000.0 - x, 2000.0 / F64(2 * mode + 1))
    :plate => {
      (across, down) = plate_patches[mode]
      min(gap(x, 1000.0 / F64(across)), gap(y, 1000.0 / F64(down)))
    }
    :gong => distance_on_gong(mode, x - 500.0, y - 500.0)
  }
}

fn distance_on_gong(mode: Mode, x: F64, y: F64) -> F64 {
  (diameters, circles) = gong_figure(mode)
  var nearest = circles.map(radius => (x.hypot(y) - radius).abs()).min() else 1000.0
  for i in 0..diameters {
    angle = pi * (F64(i) + 0.5) / F64(diameters)
    nearest = min(nearest, (x * angle.sin() - y * angle.cos()).abs())
  }

  nearest
}

// The distance to the nearest multiple of `spacing`.
fn gap(along: F64, spacing: F64) -> F64 { (along - (along / spacing).round() * spacing).abs() }
