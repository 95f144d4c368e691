// What a mouse or a finger does on the bench.
import ../rules/instrument { Place }
import ../rules/layout { Point }
import ../rules/parts { PartId, bench_width }
import ./playing
import ./workshop

// How near a part a press has to be, in the bench's units.
const reach = 26.0

type Gesture = stroke(PartId)

// Each pointer that's down has its own gesture.
var gestures = Map<Int, Gesture>()

fn bench_point(event: PointerEvent) -> Point {
  scale = F64(bench_width) / event.width
  Point { x: event.x * scale, y: event.y * scale }
}

// Returns none if the part has gone since the gesture began.
fn place_on(part: PartId, point: Point) -> Place? {
  Place { part, spot: layout.nearest_spot(try workshop.design.part(part), point) }
}

pub fn press(event: PointerEvent) {
  if event.button != 0 { return }
  place = layout.place_at(workshop.design, bench_point(event), reach) else return
  @gestures[event.id] = :stroke(place.part)
  playing.press(:pointer(event.id), place)
}

pub fn move(event: PointerEvent) {
  point = bench_point(event)
  match @gestures.get(event.id) else return {
    :stroke(part) => playing.slide(:pointer(event.id), place_on(part, point) else return)
  }
}

pub fn lift(event: PointerEvent) {
  _ = @gestures.swap_remove(event.id)
  playing.release(:pointer(event.id))
}
