// Short ways to write an instrument or a phrase in a test. Times are in beats of 5 ms.
import ../physics/hands { Exciter, Touch }
import ./instrument { Instrument, Joint, Place }
import ./parts { Part, PartId }
import ./phrase { Beat, Cue, Phrase }
import ./pitch { Note, Semitones }
import ./shapes { Spot, Thousandths }

pub fn on(part: PartId, x: Thousandths, y: Thousandths = 500) -> Place {
  Place { part, spot: Spot { x, y } }
}

pub fn reversed(joint: Joint) -> Joint { Joint { ..joint, from: joint.to, to: joint.from } }

pub fn made_of(all: [Part], joints: List<Joint> = []) -> Instrument {
  var design = Instrument()
  for part in all { design.put(part) }
  for joint in joints {
    if not design.join(joint) { panic("an example's joints fit its parts") }
  }

  design
}

pub fn lone_tube(note: Note) -> Instrument { made_of([Part { ..Part(0, :tube), note }]) }

pub fn touch(exciter: Exciter, part: PartId, x: Thousandths = 120) -> Touch {
  Touch { exciter, place: on(part, x), force: 60 }
}

pub fn blow(part: PartId, start: Beat, semitones: Semitones = 0) -> Cue {
  Cue { start, end: start + 1, touch: touch(:mallet, part), semitones, slides: [] }
}

pub fn stroke(exciter: Exciter, part: PartId, start: Beat, end: Beat) -> Cue {
  Cue { start, end, touch: touch(exciter, part), semitones: 0, slides: [] }
}

pub fn phrase_of(cues: List<Cue>, length: Beat) -> Phrase {
  phrase.of(cues, length) else panic("an example has a touch")
}
