import random
import ../physics/synth { heard_passing }
import ./instrument { Instrument, Joint, Place, Stiffness }
import ./parts { Part }
import ./shapes { Kind, Spot }
import ./sharing { Match, Partners }

// Three or four parts with some springs among them, and a resonance that two of them share.
fn drawn_instrument(seed: Int) -> (Instrument, Partners, Match) {
  var rng = random.new(seed)
  loop {
    var design = Instrument()
    count = 3 + rng.below(2)
    for id in 0..count {
      design.put(Part {
        ..Part(id, Kind.all[rng.below(4)]),
        note: 36 + rng.below(49),
        cents: rng.below(101) - 50,
        ring: 2 + min(1, rng.below(4)) * rng.below(119),
      })
    }

    ids = List.filled_by(count, id => id)
    for _ in 0..=rng.below(3) {
      [from, to] = two_of(ids, edit rng)
          .map(id => Place { part: id, spot: Spot { x: rng.below(1001), y: rng.below(1001) } })
        else panic("a joint has two ends")
      _ = design.join(Joint { from, to, stiffness: 1 + rng.below(12) })
    }

    chosen = two_of(ids, edit rng)
    partners = Partners { first: design.parts[chosen[0]], second: design.parts[chosen[1]] }
    shared = partners.shared()
    if not shared.is_empty() { return (design, partners, shared[rng.below(shared.size)]) }
  }
}

fn two_of(take ids: List<Int>, edit rng: random.Rng) -> List<Int> {
  rng.shuffle(edit ids)
  ids[..2]
}

fn with_joint(take design: Instrument, joint: Joint) -> Instrument {
  expect design.join(joint)
  design
}

test "in any instrument, a suggested joint passes a fifth if any stiffer one would" (seed: u32) {
  set_time_limit(120s)
  (design, partners, pair) = drawn_instrument(seed)
  joint = partners.suggest(pair, design)
  if partners.opposes(pair, design, joint.from.spot, joint.to.spot) { return }
  if heard_passing(with_joint(design, joint), partners, pair) >= 0.2 { return }
  for stiffness in joint.stiffness..=12 {
    expect heard_passing(with_joint(design, Joint { ..joint, stiffness }), partners, pair) < 0.2
  }
}
