import ../physics/hands { Exciter }
import ./examples { blow, phrase_of, stroke, touch }
import ./shapes { Spot, Thousandths }

test "a phrase runs from its first touch to the stop, and lasts from 0.5 s to 30 s" {
  var draft = Draft()
  expect draft.phrase() is none
  draft.touch(:keys, touch(:mallet, 0), 3)
  for (stop, length) in [(40, 100), (200, 200), (150, 200), (7000, 6000)] {
    draft.reach(stop)
    expect draft.phrase()?.length == length
  }

  draft.touch(:keys, touch(:mallet, 1), 0)
  expect draft.phrase() == phrase_of([blow(0, 0, semitones: 3)], 6000)
}

test "a stroke that's held at the stop ends there, and a blow at the stop is kept" {
  var draft = Draft()
  draft.touch(:pointer(1), touch(:bow, 0), 0)
  draft.reach(40)
  expect draft.phrase() == phrase_of([stroke(:bow, 0, 0, 40)], 100)
  draft.reach(300)
  draft.touch(:keys, touch(:mallet, 1), 0)
  expect draft.phrase() == phrase_of([stroke(:bow, 0, 0, 300), blow(1, 300)], 301)
}

test "only a move to another spot is a slide, and only the last in each beat" {
  var draft = Draft(), held = Holds()
  held.press(1, touch(:bow, 0))
  draft.touch(:pointer(1), touch(:bow, 0), 0)
  for (beat, x) in [(5, 120), (10, 200), (10, 210), (15, 210), (20, 120)] {
    held.slide(1, Spot { x })
    draft.reach(beat)
    draft.follow(held)
  }

  expect draft.phrase()?.cues.value[0].slides == [(10, 210, 500), (20, 120, 500)]
}

type Finger = Int where 0 <= it <= 2
type Move = press(Finger, Exciter, PartId) | slide(Finger, Thousandths) | lift(Finger)

fn in_order(strokes: [Stroke]) -> List<Stroke> {
  strokes.sorted_by(it => (Int(it.exciter), it.place.part, it.place.spot.x))
}

test "at every beat, the phrase holds just what her fingers held, and strikes what they struck" (
  moves: List<Move>,
) {
  var draft = Draft(), held = Holds(), wanted = List<List<Stroke>>(), blows = List<Cue>()
  for i, move in moves {
    draft.reach(3 * i)
    match move {
      :press(finger, exciter, part) => {
        draft.touch(:pointer(finger), touch(exciter, part), 0)
        if exciter == :mallet {
          blows.push(blow(part, 3 * i))
        } else {
          held.press(finger, touch(exciter, part))
        }
      }
      :slide(finger, x) => held.slide(finger, Spot { x })
      :lift(finger) => held.lift(finger)
    }

    draft.follow(held)
    wanted.grow_by(3, in_order(held.strokes()))
  }

  draft.reach(wanted.size)
  wanted.push([])
  made = draft.phrase()
  expect List.filled_by(wanted.size, beat => in_order(made?.strokes_at(beat) else [])) == wanted
  expect (made?.cues.value.filter(cue => cue.touch.exciter == :mallet) else []) == blows
}
