// What a mouse or a finger does on the bench.
import page
import ../rules/instrument { End, Place }
import ../rules/layout { Point }
import ../rules/parts { Part, PartId, bench_width }
import ./editing
import ./engine
import ./joining
import ./notes
import ./playing
import ./selection
import ./workshop

// How near a part or a joint's pin a press has to be, in the bench's units.
pub const part_reach = 26.0
const pin_reach = 12.0

type Gesture =
  | stroke(PartId)
  | carry(part: PartId, offset: Point)
  | pull_spring
  | slide_pin(joint: Size, end: End)

// Each pointer that's down has its own gesture.
var gestures = Map<Int, Gesture>()

// Where the pointer is, while it's over the bench.
pub var cursor: Point? = none
pub live is_over_pin = @cursor is some(point) and pin_under(point) is not none

pub live aim: Place? = if @cursor is some(point) and not @is_over_pin {
  place_under(point)
} else {
  none
}

fn bench_point(event: PointerEvent) -> Point {
  bench = page.rect("#bench") else panic("the bench is always drawn")
  scale = F64(bench_width) / bench.width
  Point { x: (event.client_x - bench.x) * scale, y: (event.client_y - bench.y) * scale }
}

fn place_under(point: Point) -> Place? { layout.place_at(workshop.design, point, part_reach) }

// The spring tool ignores pins, so that two springs can share a spot.
fn pin_under(point: Point) -> (Size, End)? {
  if joining.is_on { none } else { layout.pin_at(workshop.design, point, pin_reach) }
}

// Returns none if the part has gone since the gesture began.
fn place_on(part: PartId, point: Point) -> Place? {
  Place { part, spot: layout.nearest_spot(try workshop.design.part(part), point) }
}

pub fn press(event: PointerEvent) {
  if event.button != 0 { return }
  point = bench_point(event)
  @cursor = point
  if joining.is_on {
    @gestures[event.id] = :pull_spring
    joining.press(place_under(point))
  } else if pin_under(point) is some((joint, end)) {
    @gestures[event.id] = :slide_pin(joint, end)
    selection.select_joint(joint)
  } else if place_under(point) is some(place) {
    @gestures[event.id] = :stroke(place.part)
    selection.select_part(place.part)
    notes.remember(place)
    engine.transpose(0)
    playing.press(event.id, place, event.time_stamp)
  }
}

pub fn pick_up(event: PointerEvent, part: Part) {
  if event.button != 0 { return }
  point = bench_point(event)
  offset = Point { x: F64(part.x) - point.x, y: F64(part.y) - point.y }
  @gestures[event.id] = :carry(part.id, offset)
  selection.select_part(part.id)
}

pub fn move(event: PointerEvent) {
  point = bench_point(event)
  gesture = @gestures.get(event.id) else return
  match gesture {
    :stroke(part) => if place_on(part, point) is some(place) {
      playing.slide(event.id, place.spot, event.time_stamp)
    }
    :carry(part, offset) => carry(part, Point { x: point.x + offset.x, y: point.y + offset.y })
    :slide_pin(joint, end) => slide_pin(joint, end, point)
    :pull_spring => {}
  }
}

fn carry(id: PartId, center: Point) {
  part = workshop.design.part(id) else return
  editing.adjust_part(layout.moved_to(part, center))
}

fn slide_pin(index: Size, end: End, point: Point) {
  // Whatever renumbers the joints also clears the selection, and so ends this drag.
  if selection.joint != index { return }
  place = place_on(workshop.design.joints[index].end(end).part, point) else return
  workshop.adjust(it => it.slide(index, end, place.spot))
}

pub fn hover(event: PointerEvent) {
  @cursor = bench_point(event)
  move(event)
}

// A long press, or a click with Control on a Mac, should play and not open the browser's menu.
pub fn refuse_menu(event: PointerEvent) {
  event.prevent_default()
  event.stop_propagation()
}

pub fn leave() { @cursor = none }

pub fn lift(event: PointerEvent) {
  if end_gesture(event) is some(:pull_spring) { joining.lift(place_under(bench_point(event))) }
}

pub fn cancel(event: PointerEvent) {
  if end_gesture(event) is some(:pull_spring) { joining.let_go() }
}

fn end_gesture(event: PointerEvent) -> Gesture? {
  playing.lift(event.id, event.time_stamp)
  workshop.settle()
  @gestures.swap_remove(event.id)
}
