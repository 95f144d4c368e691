import ./examples { blow, phrase_of, stroke }

test "a stroke is on from its start until its end, wherever it has slid to" {
  bowed = Cue { ..stroke(:bow, 1, 10, 50), slides: [(20, 300, 500), (30, 400, 500)] }
  played = phrase_of([blow(0, 10), bowed], 100)
  expect [9, 10, 19, 20, 29, 30, 49, 50].map(
    beat => played.strokes_at(beat).map(it => it.place.spot.x)
  ) == [[], [120], [120], [300], [300], [400], [400], []]
}
