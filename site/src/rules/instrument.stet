// An instrument's design: its parts, the joints between them, and the phrase that's played on it.
import json { Json }
import ./parts { Part, PartId, max_parts }
import ./phrase { Phrase }
import ./shapes { Spot }

// With more than this, a slow device couldn't keep up with the sound.
pub const max_joints = 8

// A spot on one of the parts.
pub data Place is Json { part: PartId, spot: Spot }

pub const softest = 1
pub const stiffest = 12
pub type Stiffness = Int where softest <= it <= stiffest

// Each step of stiffness doubles the spring's constant. Every resonance has a mass of 1.
pub fn spring_constant(stiffness: Stiffness) -> F64 { 1000.0 * F64(stiffness).exp2() }

pub data Joint is Json { from: Place, to: Place, stiffness: Stiffness = 6 }
  where from.part != to.part

pub type End = from | to

pub fn Joint.end(self, end: End) -> Place {
  if end == :from { @from } else { @to }
}

pub fn Joint.touches(self, part: PartId) -> Bool { @from.part == part or @to.part == part }

pub type Instrument {
  pub readonly parts: List<Part>,
  pub readonly joints: List<Joint>,
  pub readonly phrase: Phrase? = none,
}
  // allow(slow-guard): there are only six ids, so a longer list fails by its seventh part.
  claim every later in 0..@parts.size {
    every earlier in 0..later { @parts[earlier].id != @parts[later].id }
  }
  // No joint is left dangling.
  // allow(slow-guard): by now there are at most six parts.
  claim every joint in @joints {
    has_part(@parts, joint.from.part) and has_part(@parts, joint.to.part)
  }
  claim @joints.size <= max_joints
  // Ids are reused, so a touch that outlasted its part would play the next one to be added.
  claim if @phrase is some(played) { fits(played, @parts) }

pub Instrument is Json

fn has_part(list: [Part], id: PartId) -> Bool { list.any(part => part.id == id) }

fn fits(played: Phrase, list: [Part]) -> Bool {
  played.cues.value.all(cue => has_part(list, cue.touch.place.part))
}

pub fn Instrument.new() -> Instrument { Instrument { parts: [], joints: [] } }

pub fn Instrument.part(self, id: PartId) -> Part? { @parts.first_where(part => part.id == id) }

// The part under the end of one of this instrument's joints.
pub fn Instrument.part_under(self, place: Place) -> Part {
  @part(place.part) else panic("no joint is left dangling")
}

// Returns none if the bench is full.
pub fn Instrument.free_id(self) -> PartId? {
  for id in 0..max_parts {
    if not has_part(@parts, id) { return id }
  }

  none
}

// Adds a part, or replaces the one that has its id.
pub fn Instrument.put(edit self, part: Part) {
  claim @parts.has(part) and @joints == old @joints
  claim every other in old @parts { other.id == part.id or @parts.has(other) }

  if @parts.find_where(other => other.id == part.id) is some(i) {
    @parts[i] = part
  } else {
    @parts.push(part)
  }
}

pub fn Instrument.remove(edit self, id: PartId) {
  claim @parts == (old @parts).filter(part => part.id != id)
  claim @joints == (old @joints).filter(joint => not joint.touches(id))
  claim @phrase == if old @phrase is some(played) { played.without(id) } else { none }

  if @phrase is some(played) { @phrase = played.without(id) }
  @joints.retain(joint => not joint.touches(id))
  @parts.retain(part => part.id != id)
}

// Returns false if there's no room for another joint, or one of its parts has gone.
pub fn Instrument.join(edit self, joint: Joint) -> Bool {
  claim result
    == (old @joints.size < max_joints
      and has_part(@parts, joint.from.part)
      and has_part(@parts, joint.to.part))
  claim @parts == old @parts
  claim if result { @joints == old @joints + [joint] } else { @joints == old @joints }

  if @joints.size == max_joints { return false }
  if not has_part(@parts, joint.from.part) or not has_part(@parts, joint.to.part) { return false }
  @joints.push(joint)
  true
}

pub fn Instrument.cut(edit self, joint: Size) { _ = @joints.remove(joint) }

pub fn Instrument.set_stiffness(edit self, joint: Size, stiffness: Stiffness) {
  @joints[joint].stiffness = stiffness
}

// Slides one end of a joint to another spot on the same part.
pub fn Instrument.slide(edit self, joint: Size, end: End, spot: Spot) {
  match end {
    :from => @joints[joint].from.spot = spot
    :to => @joints[joint].to.spot = spot
  }
}

pub fn Instrument.set_phrase(edit self, played: Phrase) {
  require fits(played, @parts)

  @phrase = played
}

pub fn Instrument.without_phrase(self) -> Instrument {
  claim result.parts == @parts and result.joints == @joints and result.phrase is none

  Instrument { parts: @parts, joints: @joints, phrase: none }
}
