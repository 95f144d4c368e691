// Finds room on the bench for a new part, and makes some if there's none.
import random
import ./instrument { Instrument }
import ./layout { Point, extent, moved_to }
import ./parts { Part, PartId, bench_height, bench_width }
import ./shapes { Kind }

// The room that a name tag needs, in the bench's units. It's more in a smaller window, but
// tags.css keeps it within this.
pub const largest_tag = TagSize { width: 256, height: 54 }
pub data TagSize { width: Int where 0 <= it <= 256, height: Int where 0 <= it <= 54 }

data Box { left: Int, top: Int, right: Int, bottom: Int }

fn box_around(x: Int, y: Int, width: Int, height: Int) -> Box {
  (left, top) = (x - width / 2, y - height / 2)
  Box { left, top, right: left + width, bottom: top + height }
}

// This is positive just if the boxes are apart.
fn Box.gap_to(self, other: Box) -> Int {
  beside = max(@left - other.right, other.left - @right)
  max(beside, max(@top - other.bottom, other.top - @bottom))
}

// A part's width and height as it's drawn, with its frame or its mouthpiece.
table outline(kind: Kind) -> (Int, Int) {
  :string => (472, 44)
  :gong   => (220, 220)
  :plate  => (246, 174)
  :tube   => (394, 44)
}

fn figure_of(part: Part) -> Box {
  (width, height) = outline(part.kind)
  box_around(part.x, part.y, width, height)
}

fn tag_of(part: Part, tag: TagSize) -> Box {
  box_around(part.x, layout.tag_top(part) + tag.height / 2, tag.width, tag.height)
}

// Something on the bench, and the parts that it moves with. A joint's number has two.
data Patch { box: Box, owners: List<PartId> }

fn patches_in(design: Instrument, tag: TagSize) -> List<Patch> {
  var found = List<Patch>()
  for part in design.parts {
    for box in [figure_of(part), tag_of(part, tag)] { found.push(Patch { box, owners: [part.id] }) }
  }

  for joint in design.joints {
    middle = layout.middle_of(design, joint)
    (x, y) = (middle.x.round().to_int_clamped(), middle.y.round().to_int_clamped())
    box = box_around(x, y, tag.height, tag.height)
    found.push(Patch { box, owners: [joint.from.part, joint.to.part] })
  }

  found
}

// The design with one more part. The others move only if there's no free place for it.
pub fn with_new_part(design: Instrument, added: Part, tag: TagSize) -> Instrument {
  if free_place(design, added, tag) is some(placed) { return with_part(design, placed) }

  // Each try drops the new part somewhere else, and shakes the others harder than the last.
  var best = packed(with_part(design, added)), rng = random.new(1)
  for attempt in 0..150 {
    var shaken = with_part(design, added)
    for part in design.parts { shake(edit shaken, part.id, 4 * attempt, edit rng) }
    shake(edit shaken, added.id, bench_width / 2, edit rng)
    tried = pushed_apart(shaken, added.id, tag)
    if cost(design, tried, added.id, tag) < cost(design, best, added.id, tag) { best = tried }
    if attempt >= 30 and overlaps_in(best, added.id, tag).is_empty() { break }
  }

  best
}

fn with_part(take design: Instrument, part: Part) -> Instrument {
  design.put(part)
  design
}

// More room than this is no better.
const plenty = 80

// Wherever the bench has the most room.
fn free_place(design: Instrument, part: Part, tag: TagSize) -> Part? {
  taken = patches_in(design, tag).map(patch => patch.box)
  var best = part, most = room_around(part, taken, tag)
  for y in 0..bench_height by 4 {
    if most == plenty { break }
    for x in 0..bench_width by 4 {
      moved = moved_to(part, Point { x: F64(x), y: F64(y) })
      room = room_around(moved, taken, tag)
      if room > most { (best, most) = (moved, room) }
    }
  }

  if most > 0 { best } else { none }
}

fn room_around(part: Part, taken: [Box], tag: TagSize) -> Int {
  (figure, label) = (figure_of(part), tag_of(part, tag))
  var room = plenty
  for box in taken { room = min(room, min(figure.gap_to(box), label.gap_to(box))) }

  room
}

// What an overlap does, from the worst.
type Harm = covers_part | new_part_on_number | old_part_on_number

data Overlap { one: Patch, other: Patch, harm: Harm }

fn overlaps_in(design: Instrument, added: PartId, tag: TagSize) -> List<Overlap> {
  patches = patches_in(design, tag)
  var found = List<Overlap>()
  for i, one in patches {
    for other in patches[..i] {
      if one.box.gap_to(other.box) > 0 or one.owners == other.owners { continue }

      // The numbers come last, so only if `one` is a number can `other` be.
      harm: Harm = if one.owners.size == 1 {
        :covers_part
      } else if other.owners == [added] {
        :new_part_on_number
      } else {
        :old_part_on_number
      }

      found.push(Overlap { one, other, harm })
    }
  }

  found
}

// How many overlaps do each kind of harm, and then how far the old parts have moved.
fn cost(before: Instrument, after: Instrument, added: PartId, tag: TagSize) -> (List<Int>, Int) {
  overlaps = overlaps_in(after, added, tag)
  (Harm.all.map(harm => overlaps.count(it => it.harm == harm)), travel(before, after))
}

fn travel(before: Instrument, after: Instrument) -> Int {
  var total = 0
  for i, part in before.parts {
    total += (after.parts[i].x - part.x).abs() + (after.parts[i].y - part.y).abs()
  }

  total
}

// Whatever overlaps pushes the other away, a little at a time. This may jam before it's all clear.
fn pushed_apart(take design: Instrument, added: PartId, tag: TagSize) -> Instrument {
  for round in 0..80 {
    // A number can't always be cleared, so the later rounds let it lie.
    overlaps =
      overlaps_in(design, added, tag).filter(it => round < 50 or it.harm != :old_part_on_number)
    if overlaps.is_empty() { break }
    for Overlap { one, other, .. } in overlaps {
      (right, down) = way_out(one.box, other.box)
      for id in one.owners { shift(edit design, id, right / 2, down / 2) }
      for id in other.owners { shift(edit design, id, -right / 2, -down / 2) }
    }
  }

  design
}

// The shortest move that takes a box a little way clear of another.
fn way_out(box: Box, other: Box) -> (Int, Int) {
  spare = 8
  [
    (other.right - box.left + spare, 0),
    (other.left - box.right - spare, 0),
    (0, other.bottom - box.top + spare),
    (0, other.top - box.bottom - spare),
  ].min_by(((right, down)) => (right + down).abs()) else panic("there are four ways")
}

fn shake(edit design: Instrument, id: PartId, reach: Int, edit rng: random.Rng) {
  (right, down) = (rng.below(2 * reach + 1) - reach, rng.below(reach + 1) - reach / 2)
  shift(edit design, id, right, down)
}

fn shift(edit design: Instrument, id: PartId, right: Int, down: Int) {
  part = design.part(id) else panic("a patch's owners are on the bench")
  design.put(moved_to(part, Point { x: F64(part.x + right), y: F64(part.y + down) }))
}

// Any six parts fit if the gongs and plates take the first of these places, and the strings and
// tubes the second, each in order.
const flat_places = [(136, 130), (136, 416), (394, 130), (394, 416), (760, 130), (760, 416)]
const long_places = [(760, 482), (760, 372), (760, 262), (760, 152), (760, 42), (240, 42)]

fn packed(design: Instrument) -> Instrument {
  var tidy = copy design
  for i, part in design.parts {
    earlier = design.parts[..i].count(it => it.kind.is_flat == part.kind.is_flat)
    (x, y) = if part.kind.is_flat { flat_places[earlier] } else { long_places[earlier] }
    tidy.put(Part { ..part, x, y })
  }

  tidy
}
