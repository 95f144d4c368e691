import random
import ../physics/measures { heard_passing }
import ../physics/synth { built, play, run, set_ringing }
import ./examples { made_of, on, reversed }
import ./parts { PartId, RingTime }
import ./shapes { Kind }

// A string at 110 Hz, and a tube at 220 Hz.
const string_and_tube = Partners { first: Part(0, :string, x: 250), second: Part(1, :tube, x: 750) }

test "a tube an octave up shares every fourth overtone of a string" {
  shared = string_and_tube.shared()
  expect shared.map(it => (it.first, it.second)) == [(1, 0), (5, 1), (9, 2), (13, 3), (17, 4)]
  expect shared.all(it => it.cents == 0)
}

test "15 cents apart is shared, and 16 is a near miss" {
  sign = each(1, -1)
  near = Partners { ..string_and_tube, second: Part { ..Part(1, :tube), cents: 15 * sign } }
  expect near.shared().map(it => it.cents) == List.filled(5, 15 * sign)
  far = Partners { ..string_and_tube, second: Part { ..Part(1, :tube), cents: 16 * sign } }
  miss = Match { first: 1, second: 0, cents: 16 * sign }
  expect far.shared().is_empty() and far.near_miss() == miss
  expect far.in_tune(miss) == Part(1, :tube)
}

test "resonances that are too high to sound aren't shared" {
  high = Part { ..Part(0, :tube), note: 81 }
  expect Partners { first: high, second: Part { ..high, id: 1 } }.shared().size == 6
}

test "the suggestion joins the peaks that are nearest each other" {
  joint = string_and_tube.suggest(Match { first: 1, second: 0, cents: 0 }, Instrument())
  expect joint.from.spot.x == 750 and joint.to.spot.x == 0
}

fn bench_of(partners: Partners, joints: List<Joint> = []) -> Instrument {
  made_of([partners.first, partners.second], joints: joints)
}

test "every shared resonance gets a suggestion that couples it fully" (first: Part, second: Part) {
  partners = Partners { first: Part { ..first, id: 0 }, second: Part { ..second, id: 1 } }
  for pair in partners.shared() {
    var design = bench_of(partners)
    expect design.join(partners.suggest(pair, design)) and partners.coupling(pair, design) == 100
  }
}

test "coupling is the product of the motions, whichever way round the joint is" {
  var design = bench_of(string_and_tube)
  pair = Match { first: 1, second: 0, cents: 0 }
  expect string_and_tube.coupling(pair, design) is none

  on_tube = on(1, 667)
  expect design.join(Joint { from: on(0, 500), to: on_tube })
  expect string_and_tube.coupling(pair, design) == 0
  expect design.join(Joint { from: on_tube, to: on(0, 83) })
  expect string_and_tube.coupling(pair, design) == 25
}

test "a joint that pulls the other way takes off as much as its stiffness says" {
  var design = bench_of(string_and_tube)
  pair = Match { first: 1, second: 0, cents: 0 }
  to = on(1, 0)
  for (x, stiffness) in [(250, 8), (750, 6)] {
    expect design.join(Joint { from: on(0, x), to, stiffness })
  }

  expect string_and_tube.coupling(pair, design) == 75
  expect string_and_tube.suggest(pair, design).from.spot.x == 250
}

// The rest of these tests measure what joints really pass, on the synth.

test "a suggested joint passes its resonance, and one at a still point passes none of it" {
  partners = Partners { first: Part(0, :string), second: Part(1, :gong) }
  suggested = partners.suggest(partners.shared()[0], Instrument())
  var synth = built(bench_of(partners, joints: [suggested]))
  play(edit synth, :mallet, 0, 250)
  run(edit synth, 270)
  expect synth.energies()[1][0] > 20.0 * synth.energies()[0][1]

  at_still_point = Joint { ..suggested, from: on(0, 500) }
  synth = built(bench_of(partners, joints: [at_still_point]))
  play(edit synth, :mallet, 1, 50)
  run(edit synth, 270)
  expect synth.energies()[0][1] == 0.0 and synth.energies()[0][0] > 0.0
}

// The most of a resonance's energy that a lone suggested joint gets to the second part.
fn most_passed(partners: Partners, pair: Match, enough: F64 = 1.0) -> F64 {
  design = bench_of(partners, joints: [partners.suggest(pair, Instrument())])
  heard_passing(design, partners, pair, enough: enough)
}

test "between any two kinds, a suggested joint delivers a fifth of the energy before it fades" {
  set_time_limit(120s)
  for first in Kind.all {
    for second in Kind.all {
      partners = Partners { first: Part { ..Part(0, first), note: 45 }, second: Part(1, second) }
      for pair in partners.shared() { expect most_passed(partners, pair) > 0.2 }
    }
  }
}

// Two parts of any kinds, tunings and places, with a resonance that they share. Half of all parts
// get the shortest ring that's allowed, since that's the hardest case.
fn drawn_pair(seed: Int, shortest_ring: RingTime, highest_hertz: F64) -> (Partners, Match) {
  var rng = random.new(seed)
  loop {
    drawn = List.filled_by(2, id => Part {
      id,
      kind: Kind.all[rng.below(4)],
      note: 36 + rng.below(49),
      cents: rng.below(101) - 50,
      ring: shortest_ring + rng.below(2) * rng.below(121 - shortest_ring),
      x: rng.below(1001),
      y: rng.below(601),
    })

    partners = Partners { first: drawn[0], second: drawn[1] }
    shared = partners.shared().filter(pair => drawn[0].hertz(pair.first) <= highest_hertz)
    if not shared.is_empty() { return (partners, shared[rng.below(shared.size)]) }
  }
}

test "up to 3 kHz, between parts that ring for a second, a suggested joint delivers a tenth" (
  seed: u32,
) {
  set_time_limit(120s)
  (partners, pair) = drawn_pair(seed, 10, 3000.0)
  expect most_passed(partners, pair, enough: 0.1) > 0.1
}

test "at any pitch, it delivers a twentieth between such parts once they're tuned exactly" (
  seed: u32,
) {
  set_time_limit(120s)
  (partners, pair) = drawn_pair(seed, 10, 10_000.0)

  // The page can't tune a part beyond the range of notes, or a resonance over 10 kHz.
  tuned = Partners { ..partners, second: partners.in_tune(pair) else return }
  expect most_passed(tuned, pair, enough: 0.05) > 0.05
}

test "whatever the parts, a suggested joint delivers at least a part in 500" (seed: u32) {
  set_time_limit(120s)
  (partners, pair) = drawn_pair(seed, 2, 10_000.0)
  expect most_passed(partners, pair, enough: 0.002) > 0.002
}

fn soft_joint(from: Spot, to: Spot, stiffness: Stiffness = 2) -> Joint {
  Joint { from: on(0, from.x, y: from.y), to: on(1, to.x, y: to.y), stiffness }
}

// One to three joints, each at any spots or from peak to peak, and either way round.
fn drawn_joints(partners: Partners, pair: Match, seed: Int) -> List<Joint> {
  var rng = random.new(seed)
  List.filled_by(1 + rng.below(3), _ => {
    [from, to] = [(partners.first, pair.first), (partners.second, pair.second)].map(
      ((part, mode)) => {
        best = peaks.of(part.kind, mode)
        anywhere = Spot { x: rng.below(1001), y: rng.below(1001) }
        if rng.below(2) == 0 { best[rng.below(best.size)] } else { anywhere }
      }
    ) else panic("a joint has two ends")

    joint = soft_joint(from, to, stiffness: 2 + rng.below(2))
    if rng.below(2) == 0 { joint } else { reversed(joint) }
  })
}

// How fast these joints really start the second resonance moving, where a soft joint from peak to
// peak scores 100. In one millisecond, such soft springs have no time to bend a resonance.
fn measured_coupling(partners: Partners, pair: Match, joints: List<Joint>) -> F64 {
  best = partners.suggest(pair, Instrument())
  moved = [joints, [soft_joint(best.from.spot, best.to.spot)]].map(it => {
    var synth = set_ringing(bench_of(partners, joints: it), 0, pair.first)
    run(edit synth, 1)
    synth.energies()[1][pair.second].sqrt()
  })

  100.0 * moved[0] / moved[1]
}

test "whatever joints are there, no other peaks would pass more than the suggested ones" (
  seed: u32,
) {
  set_time_limit(120s)
  (partners, pair) = drawn_pair(seed, 10, 3000.0)
  joints = drawn_joints(partners, pair, seed)
  suggested = partners.suggest(pair, bench_of(partners, joints: joints))
  ours = soft_joint(suggested.from.spot, suggested.to.spot)
  coupling = measured_coupling(partners, pair, joints + [ours])

  // Neighboring peaks move opposite ways, so two of each part's have every kind of pull.
  (starts, ends) =
    (peaks.of(partners.first.kind, pair.first), peaks.of(partners.second.kind, pair.second))
  for start in starts[..min(2, starts.size)] {
    for end in ends[..min(2, ends.size)] {
      expect measured_coupling(partners, pair, joints + [soft_joint(start, end)]) < coupling + 10.0
    }
  }
}

test "whatever joints are there, they pass at least as much as Coupled says" (seed: u32) {
  set_time_limit(120s)
  (partners, pair) = drawn_pair(seed, 10, 3000.0)
  joints = drawn_joints(partners, pair, seed)
  shown = partners.coupling(pair, bench_of(partners, joints: joints)) else panic("they're joined")
  expect measured_coupling(partners, pair, joints) > F64(shown) - 5.0
}

// The last resonance of a tube on this note is at 9.9 kHz.
fn high_tube(id: PartId, ring: RingTime, cents: Int = 0) -> Part {
  Part { ..Part(id, :tube), note: 59, cents: 45 + cents, ring }
}

test "the highest resonances outrun the stiffest spring, unless they're in tune and ring on" {
  pair = Match { first: 19, second: 19, cents: 0 }
  passed = [(120, 0), (120, -15), (2, 0), (2, -15)].map(((ring, cents)) => {
    partners = Partners { first: high_tube(0, ring), second: high_tube(1, ring, cents: cents) }
    expect partners.suggest(pair, Instrument()).stiffness == 12 or (ring, cents) == (120, 0)
    (100.0 * most_passed(partners, pair)).to_fixed(1)
  })

  expect passed == ["36.0", "2.3", "0.5", "0.4"]
}

test "a stiff joint to a third part bends a resonance out of a soft joint's reach" {
  partners = Partners { first: Part(0, :string), second: Part(1, :string) }
  pair = partners.shared()[0]
  passed = [1, 6, 12].map(stiffness => {
    holding = Joint { from: on(1, 500), to: on(2, 30, y: 30), stiffness }
    var design = made_of([partners.first, partners.second, Part(2, :plate)], joints: [holding])
    expect design.join(partners.suggest(pair, design))
    (100.0 * heard_passing(design, partners, pair)).to_fixed(3)
  })

  // This is why a forecast has to stiffen the suggestion.
  expect passed == ["61.677", "5.125", "0.002"]
}

test "two joints on the same spots add up, whichever end each was dragged from" {
  partners = Partners { first: high_tube(0, 120), second: high_tube(1, 120) }
  joint = soft_joint(Spot { x: 0 }, Spot { x: 0 })
  pair = Match { first: 19, second: 19, cents: 0 }
  expect measured_coupling(partners, pair, [joint, reversed(joint)]).is_near(200.0, 5.0)
}
