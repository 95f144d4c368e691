// Where parts and spots lie on the bench.
import ./instrument { End, Instrument, Joint, Place }
import ./parts { Part, bench_height, bench_width }
import ./shapes { Kind, Spot, thousandths }

pub data Point { x: F64, y: F64 }

pub fn Point.distance_to(self, other: Point) -> F64 { (@x - other.x).hypot(@y - other.y) }

// A part's width and height.
pub table extent(kind: Kind) -> (F64, F64) {
  :string => (440.0, 44.0)
  :gong   => (220.0, 220.0)
  :plate  => (232.0, 160.0)
  :tube   => (360.0, 44.0)
}

// Each part has its name tag below it, and stays this far from the bench's edge.
const tag_room = 44.0
const margin = 20.0

// The foot of the bench is kept clear for the hint.
const foot = 30.0

pub fn tag_top(part: Part) -> Int { part.y + extent(part.kind).1.to_int_clamped() / 2 + 11 }

pub fn point_of(part: Part, spot: Spot) -> Point {
  (width, height) = extent(part.kind)
  down = if part.kind.is_flat { F64(spot.y - 500) } else { 0.0 }
  Point {
    x: F64(part.x) + F64(spot.x - 500) * width / 1000.0,
    y: F64(part.y) + down * height / 1000.0,
  }
}

pub fn nearest_spot(part: Part, point: Point) -> Spot {
  (width, height) = extent(part.kind)
  across = (point.x - F64(part.x)) / width
  down = if part.kind.is_flat { (point.y - F64(part.y)) / height } else { 0.0 }
  overshoot = if part.kind == :gong { max(1.0, 2.0 * across.hypot(down)) } else { 1.0 }
  Spot { x: thousandths(0.5 + across / overshoot), y: thousandths(0.5 + down / overshoot) }
}

// A spot in the corner of a gong's square is brought in to its rim.
pub fn kept_on(part: Part, spot: Spot) -> Spot { nearest_spot(part, point_of(part, spot)) }

// Whether a drag can leave a spot here. On a gong's rim it's rounded, and so may lie up to half a
// thousandth outside each way.
pub fn is_on(part: Part, spot: Spot) -> Bool {
  (across, down) = (F64(spot.x - 500).abs() - 0.5, F64(spot.y - 500).abs() - 0.5)
  part.kind != :gong or across.hypot(down) <= 500.0
}

// The nearest place on any part, if one is within `reach`. Of parts that overlap, the top one wins.
pub fn place_at(design: Instrument, point: Point, reach: F64) -> Place? {
  part = try design.parts.reversed().min_by(it => gap(it, point).round())
  if gap(part, point) > reach { return none }
  Place { part: part.id, spot: nearest_spot(part, point) }
}

fn gap(part: Part, point: Point) -> F64 {
  point_of(part, nearest_spot(part, point)).distance_to(point)
}

// Moves a part as near to `center` as it can go without leaving the bench.
pub fn moved_to(part: Part, center: Point) -> Part {
  (width, height) = extent(part.kind)
  x = center.x.clamp(width / 2.0 + margin, F64(bench_width) - width / 2.0 - margin)
  y = center.y.clamp(height / 2.0 + margin, F64(bench_height) - height / 2.0 - tag_room - foot)
  Part {
    ..part,
    x: x.round().to_int_clamped(0, bench_width),
    y: y.round().to_int_clamped(0, bench_height),
  }
}

pub fn point_at(design: Instrument, place: Place) -> Point {
  point_of(design.part_under(place), place.spot)
}

pub fn ends_of(design: Instrument, joint: Joint) -> (Point, Point) {
  (point_at(design, joint.from), point_at(design, joint.to))
}

// Where a joint's number is.
pub fn middle_of(design: Instrument, joint: Joint) -> Point {
  (from, to) = ends_of(design, joint)
  Point { x: (from.x + to.x) / 2.0, y: (from.y + to.y) / 2.0 }
}

// The end of a joint that's within `reach`, and the joint's position in the design.
pub fn pin_at(design: Instrument, point: Point, reach: F64) -> (Size, End)? {
  for index, joint in reverse design.joints {
    for end in End.all {
      if point_at(design, joint.end(end)).distance_to(point) <= reach { return (index, end) }
    }
  }

  none
}
