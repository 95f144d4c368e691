// Which part is heard alone, if any. It's a way of listening, so it's kept out of the design, and
// so out of its history, its saves and its links.
import ../rules/parts { Part, PartId }
import ./workshop

// Ids are reused, and Undo can put a gong where a string was, so this goes by the whole name.
var name: Text? = none

pub live part: Part? = workshop.design.parts.first_where(it => it.name() == @name)
pub live id: PartId? = @part?.id

// A name that outlasted its part would solo the next one to have it.
tested claim @name is none or @part is not none

pub fn toggle(chosen: Part) {
  @name = if @id == chosen.id { none } else { chosen.name() }
}

pub fn end() { @name = none }

pub fn end_if_gone() {
  if @part is none { end() }
}
