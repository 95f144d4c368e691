import random
import ./instrument { Joint, Place }
import ./presets { Preset }
import ./shapes { Spot }

// This is about what tags take in a window of 1280 by 800.
const usual_tag = TagSize { width: 187, height: 29 }

fn added_to(design: Instrument, kind: Kind, tag: TagSize) -> Instrument {
  with_new_part(design, Part(design.free_id() else panic("there's room"), kind), tag)
}

// The patches that overlap, by their owners. This shares only the boxes with the code, and
// views/bench.tests holds those to what the browser draws.
fn collisions(design: Instrument, tag: TagSize) -> List<List<List<PartId>>> {
  patches = patches_in(design, tag)
  var found = List<List<List<PartId>>>()
  for i, Patch { box: a, owners } in patches {
    for Patch { box: b, owners: others } in patches[..i] {
      is_apart = a.right < b.left or b.right < a.left or a.bottom < b.top or b.bottom < a.top
      if not is_apart { found.push([owners, others]) }
    }
  }

  found
}

fn is_on_bench(design: Instrument, tag: TagSize) -> Bool {
  patches_in(design, tag).all(
    it => it.box.left >= 0 and it.box.top >= 0 and it.box.right <= 1000 and it.box.bottom <= 600
  )
}

test "a part goes in a free place, however tight, and nothing else moves" {
  design = Preset.gong_string.build()
  result = added_to(design, each(Kind.string, :plate, :tube), usual_tag)
  expect result.parts[..3] == design.parts and collisions(result, usual_tag) == []
}

fn expect_room_for_the_rest(design: Instrument, tag: TagSize) {
  expect collisions(design, tag) == [] and is_on_bench(design, tag)
  if design.parts.size == 6 { return }
  for kind in Kind.all { expect_room_for_the_rest(added_to(design, kind, tag), tag) }
}

test "an empty bench takes any six parts in any order, even with the largest tags" {
  set_time_limit(180s)
  expect_room_for_the_rest(Instrument(), largest_tag)
}

test "the last resort has room for any six parts" {
  for kinds in 0..4096 {
    var design = Instrument()
    for id in 0..6 { design.put(Part(id, Kind.all[(kinds >> (2 * id)) & 3])) }
    expect collisions(packed(design), largest_tag) == []
      and is_on_bench(packed(design), largest_tag)
  }
}

// Three to five parts, with up to eight joints. They're either spread out or lie anywhere.
fn drawn_bench(seed: Int) -> Instrument {
  var rng = random.new(seed), design = Instrument()
  (count, is_spread_out) = (3 + rng.below(3), rng.below(4) > 0)
  for id in 0..count {
    center = Point { x: F64(rng.below(1001)), y: F64(rng.below(601)) }
    part = moved_to(Part(id, Kind.all[rng.below(4)]), center)
    if is_spread_out { design = with_new_part(design, part, usual_tag) } else { design.put(part) }
  }

  for _ in 0..rng.below(9) {
    first = rng.below(count)
    ends = [first, (first + 1 + rng.below(count - 1)) % count].map(id => Place {
      part: id,
      spot: Spot { x: rng.below(1001), y: rng.below(1001) },
    })

    _ = design.join(Joint { from: ends[0], to: ends[1] })
  }

  design
}

test "on any bench, a new part covers nothing, and the others change only their places" (
  seed: u32,
  kind: Kind,
  has_large_tags: Bool,
) {
  set_time_limit(120s)
  (design, tag) = (drawn_bench(seed), if has_large_tags { largest_tag } else { usual_tag })
  (result, added) = (added_to(design, kind, tag), design.parts.size)
  expect result.joints == design.joints and is_on_bench(result, tag)
  expect result.parts.map(it => Part { ..it, x: 500, y: 300 })
    == design.parts.map(it => Part { ..it, x: 500, y: 300 }) + [Part(added, kind)]

  found = collisions(result, tag)
  expect not found.any(pair => pair.has([added]))
  if result.parts[..added] != design.parts {
    expect not found.any(pair => pair.all(owners => owners.size == 1))
  }
}
