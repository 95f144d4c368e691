// The energy over time, as a stream whose width is the total and whose bands are the parts' shares.
import math
import ../rules/layout { Point }
import ../rules/parts { PartId }
import ./light

pub const width = 420.0
pub const half_height = 35.0
pub const moments_shown = 141

// One part's band, out along its top and back along its bottom. Each moment has every part's
// energy, and the latest is at the right edge.
pub fn band(moments: [List<F64>], part: PartId) -> List<Point> {
  var top = List<Point>(), bottom = List<Point>()
  for i, energies in moments {
    x = width - width * F64(moments.size - 1 - i) / F64(moments_shown - 1)
    top.push(Point { x, y: boundary(energies, part) })
    bottom.push(Point { x, y: boundary(energies, part + 1) })
  }

  top + bottom.reversed()
}

fn boundary(energies: [F64], parts_above: Size) -> F64 {
  total = math.sum(energies)
  if total == 0.0 { return 0.0 }
  half_height * light.brightness(total / 20.0)
    * (2.0 * math.sum(energies[..parts_above]) / total - 1.0)
}
