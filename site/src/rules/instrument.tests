import ./examples { blow, made_of, on, phrase_of, stroke }

fn between(from: PartId, to: PartId) -> Joint { Joint { from: on(from, 300), to: on(to, 300) } }

fn strings(count: Int) -> Instrument { made_of(List.filled_by(count, id => Part(id, :string))) }

test "removing a part takes just its own joints, and frees its id" {
  var made = strings(6)
  expect made.free_id() is none
  expect made.join(between(0, 1)) and made.join(between(1, 2)) and made.join(between(2, 0))
  made.remove(1)
  expect made.joints == [between(2, 0)] and made.free_id() == 1
}

test "a joint needs both of its parts, and room" {
  var made = strings(2)
  expect not made.join(between(0, 2))
  for _ in 0..8 { expect made.join(between(0, 1)) }
  expect not made.join(between(0, 1))
}

test "a design reads back, and a damaged one is refused" {
  var made = strings(3)
  expect made.join(between(0, 1))
  text = json.encode(made)
  expect json.try_decode<Instrument>(text) == made
  (good, bad) = each(
    (`"part":1`, `"part":4`),
    (`"part":1`, `"part":0`),
    (`"id":2`, `"id":1`),
    (`"ring":80`, `"ring":8000`),
    (`"joints":[`, `"joints":[` + (json.encode(between(0, 1)) + ",").repeat(8)),
  )
  expect json.try_decode<Instrument>(text.replace(good, bad)) is none
}

test "removing a part takes its touches, and the phrase goes with the last of them" {
  var made = strings(3)
  made.set_phrase(phrase_of([blow(0, 0), stroke(:bow, 1, 20, 150), blow(0, 90)], 200))
  made.remove(2)
  expect made.phrase?.cues.value.size == 3
  made.remove(0)
  expect made.phrase == phrase_of([stroke(:bow, 1, 20, 150)], 200)
  made.remove(1)
  expect made.phrase is none
}

test "a phrase reads back with its design, and one that breaks a rule is refused" {
  var made = strings(2)
  bowed = phrase.Cue { ..stroke(:bow, 1, 20, 150), slides: [(30, 1, 2), (40, 3, 4)] }
  made.set_phrase(phrase_of([blow(0, 0), bowed], 200))
  text = json.encode(made)
  expect json.try_decode<Instrument>(text) == made
  (good, bad) = each(
    (`"part":1`, `"part":2`),
    (`"length":200`, `"length":6001`),
    (`"length":200`, `"length":149`),
    (`"cues":[`, `"cues":[],"other":[`),
    (`"start":20`, `"start":150`),
    (`"start":20`, `"start":31`),
    (`"start":0`, `"start":-1`),
    (`"end":1,`, `"end":2,`),
    (`[40,`, `[29,`),
    (`[40,`, `[151,`),
    (`[40,3`, `[40,1001`),
    (`"semitones":0`, `"semitones":13`),
    (`"force":60`, `"force":101`),
  )
  expect json.try_decode<Instrument>(text.replace(good, bad)) is none
}

test "a phrase under half a second is refused" {
  var made = strings(1)
  made.set_phrase(phrase_of([blow(0, 0)], 40))
  text = json.encode(made)
  expect json.try_decode<Instrument>(text)?.phrase?.length == 100
  expect json.try_decode<Instrument>(text.replace(`"length":100`, `"length":99`)) is none
}
