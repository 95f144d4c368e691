fn between(from: PartId, to: PartId) -> Joint {
  spot = Spot { x: 300 }
  Joint { from: Place { part: from, spot }, to: Place { part: to, spot } }
}

fn strings(count: Int) -> Instrument {
  var made = Instrument()
  for id in 0..count { made.put(Part(id, :string)) }

  made
}

test "removing a part takes just its own joints, and frees its id" {
  var made = strings(6)
  expect made.free_id() is none
  expect made.join(between(0, 1)) and made.join(between(1, 2)) and made.join(between(2, 0))
  made.remove(1)
  expect made.joints == [between(2, 0)] and made.free_id() == 1
}

test "a joint needs both of its parts, and room" {
  var made = strings(2)
  expect not made.join(between(0, 2))
  for _ in 0..8 { expect made.join(between(0, 1)) }
  expect not made.join(between(0, 1))
}

test "a design reads back, and a damaged one is refused" {
  var made = strings(3)
  expect made.join(between(0, 1))
  text = json.encode(made)
  expect json.try_decode<Instrument>(text) == made
  (good, bad) = each(
    (`"part":1`, `"part":4`),
    (`"part":1`, `"part":0`),
    (`"id":2`, `"id":1`),
    (`"ring":80`, `"ring":8000`),
    (`"joints":[`, `"joints":[` + (json.encode(between(0, 1)) + ",").repeat(8)),
  )
  expect json.try_decode<Instrument>(text.replace(good, bad)) is none
}
