// Turns a design into the network that vibrates.
import ../rules/instrument { Instrument, Joint, Place }
import ../rules/parts { Part, max_parts }
import ./body { Body }
import ./network { Anchor, Network, Spring, energy, is_quiet_island }
import ./rotation { Decaying, Rotation, steps_per_second }

// It has a body for every id that a part could have.
pub fn empty_network() -> Network {
  claim every island: Set<Int> { is_quiet_island(result, island) }

  Network { bodies: List.filled(max_parts, Body()), springs: [] }
}

// No joint leads out of this group of parts.
pub spec fn is_island(design: Instrument, island: Set<Int>) -> Bool {
  every joint in design.joints { island.has(joint.from.part) == island.has(joint.to.part) }
}

// The network has a spring for each joint, between the same parts, and no others.
pub spec fn follows(wired: Network, design: Instrument) -> Bool {
  network.links(wired) == design.joints.map(joint => (Int(joint.from.part), Int(joint.to.part)))
}

// Makes the network match a design, with every frequency multiplied by `scale`. The bodies go on
// ringing, and so do the springs if they still link the same parts. Otherwise they start slack, so
// a change never adds energy or wakes a silent part.
pub fn rewire(edit wired: Network, design: Instrument, scale: F64) {
  claim follows(wired, design)
  claim energy(wired) <= energy(old wired)
  claim every island: Set<Int> {
    if is_island(design, island) and is_quiet_island(old wired, island) {
      is_quiet_island(wired, island)
    }
  }

  for id, edit body in wired.bodies {
    body.retune(design.part(id).map(part => swings_of(part, scale)) else [])
  }

  slack = design.joints.map(joint => spring_for(joint, design, scale))
  if not link_the_same_parts(wired.springs, slack) {
    wired.springs = slack
    return
  }

  for i, edit spring in wired.springs { spring = Spring { ..slack[i], stretch: spring.stretch } }
}

fn link_the_same_parts(these: [Spring], those: [Spring]) -> Bool {
  these.map(it => (it.from.body, it.to.body)) == those.map(it => (it.from.body, it.to.body))
}

fn swings_of(part: Part, scale: F64) -> List<Decaying> {
  resonances = part.resonances(scale: scale)
  List.filled_by(
    resonances.size,
    mode => rotation.ringing(resonances[mode], part.ring_seconds(mode)),
  )
}

fn spring_for(joint: Joint, design: Instrument, scale: F64) -> Spring {
  claim result.from.body == joint.from.part and result.to.body == joint.to.part
  claim result.stretch == 0

  angle = instrument.spring_constant(joint.stiffness).sqrt() * scale / F64(steps_per_second)
  Spring { from: anchor_at(joint.from, design, angle), to: anchor_at(joint.to, design, -angle) }
}

fn anchor_at(place: Place, design: Instrument, angle: F64) -> Anchor {
  motions = design.part_under(place).kind.motions(place.spot)
  Anchor { body: place.part, grip: motions.map(motion => Rotation(angle * motion)) }
}
