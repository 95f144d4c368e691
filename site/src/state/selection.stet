// The part that the keys play, and the joint whose settings are shown in place of that part's.
import ../rules/parts { Part, PartId }
import ./comparing
import ./workshop

// The first part stands in while there's none with this id.
var chosen_part: PartId = 0
pub live part: Part? = workshop.design.part(@chosen_part) else workshop.design.parts.first()

// Its position in the design.
pub var joint: Size? = none

pub fn select_part(id: PartId) { (@chosen_part, @joint) = (id, none) }

pub fn select_joint(index: Size) {
  @joint = index
  chosen = workshop.design.joints[index]
  comparing.compare(chosen.from.part, chosen.to.part)
}

pub fn clear_joint() { @joint = none }
