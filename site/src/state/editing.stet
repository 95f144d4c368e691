// Changes to the design, each with all that has to change along with it.
import ../rules/instrument { Joint, max_joints }
import ../rules/parts { Part, PartId }
import ../rules/room { TagSize }
import ../rules/shapes { Kind }
import ./comparing
import ./engine
import ./joining
import ./notes
import ./playback
import ./playing
import ./selection
import ./solo
import ./workshop

pub live has_room_for_joint = workshop.design.joints.size < max_joints

pub fn adjust_part(part: Part) { workshop.adjust(it => it.put(part)) }

pub fn add_part(kind: Kind, tag: TagSize) {
  id = workshop.design.free_id() else return
  workshop.change((edit it) => it = room.with_new_part(it, Part(id, kind), tag))
  selection.select_part(id)
  comparing.compare_newest()

  // The synth may not have heard yet that the last part with this id has gone.
  engine.damp_part(id)
}

pub fn remove_part(id: PartId) {
  workshop.change(it => it.remove(id))
  selection.clear_joint()
  joining.let_go()
  notes.forget()
  playing.forget(id)
  solo.end_if_gone()
  if workshop.design.phrase is none { playback.stop() }
}

// This puts the spring tool down, so that the next press plays the result.
pub fn join(joint: Joint) {
  index = workshop.design.joints.size
  workshop.change(it => _ = it.join(joint))
  if workshop.design.joints.size > index { selection.select_joint(index) }
  joining.put_down()
}

pub fn cut(index: Size) {
  workshop.change(it => it.cut(index))
  selection.clear_joint()
}

// The whole design has been replaced, so its parts mustn't inherit the old ones' motion.
pub fn start_afresh() {
  selection.clear_joint()
  joining.put_down()
  notes.forget()
  solo.end_if_gone()
  if playback.beat is none { engine.transpose(0) }
  playing.damp()
}
