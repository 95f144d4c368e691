// A piece of playing that can be performed again. It has touches and no sound, so it suits any
// design that still has its parts.
import json { Json }
import ../physics/hands { Stroke, Touch }
import ./instrument { Place }
import ./parts { PartId }
import ./pitch { Semitones }
import ./shapes { Spot, Thousandths }

// A phrase's time goes in beats of 5 ms, from its start.
pub const beats_per_second = 200
pub const shortest = beats_per_second / 2
pub const longest = 30 * beats_per_second
pub type Beat = Int where 0 <= it <= longest
pub type Length = Int where shortest <= it <= longest

pub fn seconds(beats: Beat) -> Text { (F64(beats) / F64(beats_per_second)).to_fixed(1) }

// When a stroke moved, and the x and y of its new spot. There can be thousands, and without names
// they take less than half the room in a link.
pub type Slide = (Beat, Thousandths, Thousandths)

// A touch, and when it's on. A blow has one beat, and no slides.
pub data Cue is Json {
  start: Beat,
  end: Beat,
  touch: Touch,
  semitones: Semitones,
  slides: List<Slide>,
}
  where start < end
    and (touch.exciter != :mallet or (end == start + 1 and slides.is_empty()))
    and are_in_order(slides, start, end)

fn are_in_order(slides: [Slide], start: Beat, end: Beat) -> Bool {
  var earliest = start
  for (beat, _, _) in slides {
    if beat < earliest { return false }
    earliest = beat
  }

  earliest <= end
}

// The touch, where it has slid to by then.
pub fn Cue.touch_at(self, beat: Int) -> Touch {
  claim result.exciter == @touch.exciter and result.force == @touch.force
  claim result.place.part == @touch.place.part

  made = @slides.partition_point(slide => slide.0 <= beat)
  (_, x, y) = @slides[..made].last() else return @touch
  Touch { ..@touch, place: Place { ..@touch.place, spot: Spot { x, y } } }
}

// A design is copied at each move of a drag, so the copies share their cues.
pub type Phrase { pub readonly length: Length, pub readonly cues: Frozen<List<Cue>> }
  claim not @cues.value.is_empty()
  claim every cue in @cues.value { cue.end <= @length }

pub Phrase is Json

// Returns none if there are no cues. The phrase is made long enough for them all.
pub fn of(take cues: List<Cue>, length: Beat) -> Phrase? {
  claim (result is none) == (old cues).is_empty()
  claim if result is some(made) { made.cues.value == old cues and made.length >= length }

  if cues.is_empty() { return none }
  var enough: Length = max(length, shortest)
  for cue in cues { enough = max(enough, cue.end) }

  Phrase { length: enough, cues: Frozen.of(cues) }
}

pub fn Phrase.touches(self, part: Int) -> Bool {
  @cues.value.any(cue => cue.touch.place.part == part)
}

// The other touches keep their times. Returns none if there aren't any.
pub fn Phrase.without(self, part: PartId) -> Phrase? {
  spec others = @cues.value.filter(cue => cue.touch.place.part != part)
  claim (result is none) == others.is_empty()
  claim if result is some(left) { left.cues.value == others and left.length == @length }

  kept = @cues.value.filter(cue => cue.touch.place.part != part)
  if kept.is_empty() { none } else { Phrase { length: @length, cues: Frozen.of(kept) } }
}

// The bows and breaths that are on during a beat.
pub fn Phrase.strokes_at(self, beat: Int) -> List<Stroke> {
  claim every stroke in result { @touches(stroke.place.part) }

  var strokes = List<Stroke>()
  for cue in @cues.value {
    if cue.touch.exciter != :mallet and cue.start <= beat < cue.end {
      strokes.push(cue.touch_at(beat))
    }
  }

  strokes
}
