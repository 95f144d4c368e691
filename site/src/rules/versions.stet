// What Undo keeps of each step: the design, and which recording its phrase is. Comparing phrases
// wouldn't tell, since she can play the same thing twice, and one that loses a part's touches is
// still the same recording.
import ./instrument { Instrument }
import ./phrase { Phrase }

// `recording` goes up whenever another recording takes the phrase's place.
pub type Version { pub readonly design: Instrument, recording: Int }

pub fn Version.new(take design: Instrument) -> Version { Version { design, recording: 0 } }

pub fn Version.edited_to(self, take design: Instrument) -> Version {
  Version { design, recording: @recording }
}

pub fn Version.with_recording(self, made: Phrase) -> Version {
  var design = copy @design
  design.set_phrase(made)
  Version { design, recording: @recording + 1 }
}

// An instrument that comes with the very same phrase is taken to have the same recording.
pub fn Version.replaced_by(self, take opened: Instrument) -> Version {
  recording = if opened.phrase == @design.phrase { @recording } else { @recording + 1 }
  Version { design: opened, recording }
}

pub fn Version.shares_recording_with(self, other: Version) -> Bool {
  @design.phrase is not none and @recording == other.recording
}
