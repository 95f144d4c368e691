// The outlines of things on the bench, as SVG paths.
import math { tau }
import ../rules/instrument { Stiffness }
import ../rules/layout { Point }

pub fn through(points: [Point]) -> Text {
  "M" + points.map(point => "{point.x.round_to(1)} {point.y.round_to(1)}").join("L")
}

// A coil with a straight lead at each end. A stiffer one has fewer, narrower turns.
pub fn spring(from: Point, to: Point, stiffness: Stiffness) -> Text {
  length = max(from.distance_to(to), 1.0)
  (along_x, along_y) = ((to.x - from.x) / length, (to.y - from.y) / length)
  radius = 12.0 - F64(stiffness) / 3.0
  steps = 16 * (16 - stiffness / 2)
  var points: List<Point> = [from]
  for step in 0..=steps {
    angle = tau * F64(step) / 16.0
    forward = length * (0.14 + 0.72 * F64(step) / F64(steps)) + 0.45 * radius * (1.0 - angle.cos())
    aside = radius * angle.sin()
    points.push(Point {
      x: from.x + forward * along_x - aside * along_y,
      y: from.y + forward * along_y + aside * along_x,
    })
  }

  points.push(to)
  through(points)
}
