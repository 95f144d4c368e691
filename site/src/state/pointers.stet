// What a mouse or a finger does on the bench.
import page
import ../rules/instrument { Place }
import ../rules/layout { Point }
import ../rules/parts { Part, PartId, bench_width }
import ./playing
import ./workshop

// How near a part a press has to be, in the bench's units.
const reach = 26.0

type Gesture = stroke(PartId) | carry(part: PartId, offset: Point)

// Each pointer that's down has its own gesture.
var gestures = Map<Int, Gesture>()

fn bench_point(event: PointerEvent) -> Point {
  bench = page.rect("#bench") else panic("the bench is always drawn")
  scale = F64(bench_width) / bench.width
  Point { x: (event.client_x - bench.x) * scale, y: (event.client_y - bench.y) * scale }
}

// Returns none if the part has gone since the gesture began.
fn place_on(part: PartId, point: Point) -> Place? {
  Place { part, spot: layout.nearest_spot(try workshop.design.part(part), point) }
}

pub fn press(event: PointerEvent) {
  if event.button != 0 { return }
  place = layout.place_at(workshop.design, bench_point(event), reach) else return
  @gestures[event.id] = :stroke(place.part)
  workshop.select_part(place.part)
  playing.press(:pointer(event.id), place)
}

pub fn pick_up(event: PointerEvent, part: Part) {
  if event.button != 0 { return }
  point = bench_point(event)
  @gestures[event.id] = :carry(part.id, Point { x: F64(part.x) - point.x, y: F64(part.y) - point.y })
  workshop.select_part(part.id)
}

pub fn move(event: PointerEvent) {
  point = bench_point(event)
  match @gestures.get(event.id) else return {
    :stroke(part) => playing.slide(:pointer(event.id), place_on(part, point) else return)
    :carry(id, offset) => {
      part = workshop.design.part(id) else return
      workshop.adjust_part(layout.moved_to(part, Point { x: point.x + offset.x, y: point.y + offset.y }))
    }
  }
}

pub fn lift(event: PointerEvent) {
  _ = @gestures.swap_remove(event.id)
  playing.release(:pointer(event.id))
  workshop.settle()
}
