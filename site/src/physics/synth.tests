import math
import random
import ../rules/examples { made_of, on }
import ../rules/instrument { Joint, Place, Stiffness }
import ../rules/parts { Part, RingTime }
import ../rules/peaks
import ../rules/presets { Preset }
import ../rules/shapes { Kind, Spot, Thousandths }
import ../rules/sharing { Match, Partners }
import ./hands { Exciter }
import ./measures { level_of }

pub fn built(design: Instrument) -> Synth {
  var synth = Synth()
  synth.obey(:build(design))
  synth
}

fn play(edit synth: Synth, exciter: Exciter, part: PartId, x: Thousandths) {
  touch = Touch { exciter, place: on(part, x, y: 400), force: 60 }
  synth.obey(if exciter == :mallet { :strike(touch) } else { :hold([touch]) })
}

// Returns what the left ear hears.
fn run(edit synth: Synth, milliseconds: Int) -> ignorable List<F64> {
  var block = List.filled(64 * milliseconds, F32(0.0))
  synth.fill(edit block)
  List.filled_by(block.size / 2, frame => F64(block[2 * frame]))
}

test "a string that's struck in the middle sounds only its odd overtones" {
  var synth = built(made_of([Part(0, :string)]))
  play(edit synth, :mallet, 0, 500)
  sound = run(edit synth, 200)
  expect [110.0, 330.0, 550.0].all(hertz => level_of(sound, hertz) > 0.04)
  expect [165.0, 220.0, 440.0].all(hertz => level_of(sound, hertz) < 0.002)
}

test "a bow gives a string the sawtooth motion that Helmholtz saw" {
  var synth = built(made_of([Part(0, :string)]))
  play(edit synth, :bow, 0, 120)
  run(edit synth, 3000)
  sizes = synth.energies()[0].map(it => it.sqrt())
  for mode in 1..5 {
    expect (sizes[mode] * F64(mode + 1) / sizes[0]).is_near(1.0, 0.25)
  }
}

test "a tube sings for as long as it's blown, and then falls exactly silent" {
  var synth = built(made_of([Part(0, :tube)]))
  play(edit synth, :breath, 0, 0)
  run(edit synth, 1500)
  expect level_of(run(edit synth, 100), 220.0) > 0.04
  synth.obey(:hold([]))

  // It falls 75 dB a second, and rounding stops it once it's about 95 dB down.
  run(edit synth, 1400)
  expect synth.is_at_rest() and run(edit synth, 10).all(sample => sample == 0.0)
}

test "transposing moves what's already ringing" {
  var synth = built(made_of([Part(0, :string)]))
  play(edit synth, :mallet, 0, 500)
  run(edit synth, 10)
  synth.obey(:transpose(1200))
  sound = run(edit synth, 200)
  expect level_of(sound, 220.0) > 0.04 and level_of(sound, 110.0) < 0.002
}

test "carrying a part across the bench doesn't damp the instrument" {
  var design = Preset.chain.build(), carried = built(design)
  play(edit carried, :mallet, 0, 200)
  var left_alone = copy carried
  for x in 200..260 {
    design.put(Part { ..design.parts[0], x })
    carried.obey(:build(design))
    run(edit carried, 16)
    run(edit left_alone, 16)
  }

  expect total_energy(carried) == total_energy(left_alone)
}

fn total_energy(synth: Synth) -> F64 { math.sum_of(synth.energies(), modes => math.sum(modes)) }

test "a suggested joint passes its resonance, and one at a still point passes none of it" {
  partners = Partners { first: Part(0, :string), second: Part(1, :gong) }
  suggested = partners.suggest(partners.shared()[0], Instrument())
  var synth = built(made_of([partners.first, partners.second], joints: [suggested]))
  play(edit synth, :mallet, 0, 250)
  run(edit synth, 270)
  expect synth.energies()[1][0] > 20.0 * synth.energies()[0][1]

  at_still_point = Joint { ..suggested, from: on(0, 500) }
  synth = built(made_of([partners.first, partners.second], joints: [at_still_point]))
  play(edit synth, :mallet, 1, 50)
  run(edit synth, 270)
  expect synth.energies()[0][1] == 0.0 and synth.energies()[0][0] > 0.0
}

data Link { from: PartId, to: PartId, start: Spot, end: Spot, stiffness: Stiffness }

fn built_from(first: Part, others: [Part], links: [Link]) -> Synth {
  var all: List<Part> = [first]
  all.extend(others)
  var design = made_of(all)
  for link in links.filter(it => it.from != it.to) {
    _ = design.join(Joint {
      from: Place { part: all[link.from % all.size].id, spot: link.start },
      to: Place { part: other_id(all, link), spot: link.end },
      stiffness: link.stiffness,
    })
  }

  built(design)
}

// Prefers a part that exists, so that most generated links become joints.
fn other_id(all: [Part], link: Link) -> PartId {
  (from, to) = (all[link.from % all.size].id, all[link.to % all.size].id)
  if from == to { (to + 1) % 6 } else { to }
}

fn chained_to(design: Instrument, played: PartId) -> Set<Int> {
  var reached = Set<Int>()
  reached.add(played)
  for _ in design.parts {
    for joint in design.joints {
      if reached.has(joint.from.part) { reached.add(joint.to.part) }
      if reached.has(joint.to.part) { reached.add(joint.from.part) }
    }
  }

  reached
}

test "any instrument keeps its unjoined parts silent, and no hand stays on it" (
  played: Part,
  others: List<Part>,
  links: List<Link>,
  exciter: Exciter,
  x: Thousandths,
) {
  var synth = built_from(played, others, links)
  play(edit synth, exciter, played.id, x)
  expect run(edit synth, 4).all(sample => sample.abs() < 1.0)
  synth.obey(:hold([]))
  run(edit synth, 2)
  chained = chained_to(synth.design, played.id)
  for id, body in synth.network.bodies { expect chained.has(id) or body.is_still() }
  expect synth.hands.is_empty()
}

test "a part that isn't joined changes not one sample of what's heard" (
  played: Part,
  loose: Part,
  exciter: Exciter,
  x: Thousandths,
) {
  var alone = built(made_of([Part { ..played, id: 0 }]))
  var beside = built(made_of([Part { ..loose, id: 1 }, Part { ..played, id: 0 }]))
  play(edit alone, exciter, 0, x)
  play(edit beside, exciter, 0, x)
  expect run(edit beside, 4) == run(edit alone, 4)
}

test "turning any joints round changes not one sample of what's heard" (
  played: Part,
  others: List<Part>,
  links: List<Link>,
  turned: u8,
  x: Thousandths,
) {
  var synth = built_from(played, others, links)
  joints = List.filled_by(synth.design.joints.size, i => {
    if (turned >> i) & 1 == 1 { reversed(synth.design.joints[i]) } else { synth.design.joints[i] }
  })

  var twin = built(made_of(synth.design.parts, joints: joints))
  play(edit synth, :mallet, played.id, x)
  play(edit twin, :mallet, played.id, x)
  expect run(edit twin, 4) == run(edit synth, 4)
}

test "moving any part, or adding or changing a loose one, disturbs nothing that's ringing" (
  played: Part,
  others: List<Part>,
  links: List<Link>,
  changed: Part,
  x: Thousandths,
) {
  var synth = built_from(played, others, links)
  play(edit synth, :mallet, played.id, x)
  run(edit synth, 2)
  var twin = copy synth, design = copy synth.design
  ringing = chained_to(design, played.id)
  if ringing.has(changed.id) and design.part(changed.id) is some(part) {
    design.put(Part { ..part, x: changed.x, y: changed.y })
  } else {
    design.put(changed)
  }

  twin.obey(:build(design))
  run(edit synth, 2)
  run(edit twin, 2)
  for id in ringing { expect twin.energies()[id] == synth.energies()[id] }
}

test "each part is heard from its side of the bench" {
  var synth = built(made_of([Part(0, :string, x: 0)]))
  play(edit synth, :mallet, 0, 250)
  var block = List.filled(200, F32(0.0))
  synth.fill(edit block)
  expect F64(block[198] / block[199]).is_near(4.0, 0.1)
}

test "a blow that was meant for a removed part doesn't land on the one that takes its id" {
  var synth = built(made_of([Part(0, :string)]))
  play(edit synth, :mallet, 0, 250)
  synth.obey(:hush_part(0))
  expect run(edit synth, 2).all(sample => sample == 0.0)
}

test "a mallet of any force leaves within one of the browser's blocks, and a bow stays" {
  var synth = built(made_of([Part(0, :string)]))
  place = on(0, 120)
  synth.obey(:strike(Touch { exciter: :mallet, place, force: each(0, 50, 100) }))
  play(edit synth, :bow, 0, 300)
  expect synth.hands.map(hand => hand.touch.exciter) == [:mallet, :bow]
  var block = List.filled(2 * 128, F32(0.0))
  synth.fill(edit block)
  expect synth.hands.map(hand => hand.touch.exciter) == [:bow]
}

test "the largest, stiffest and longest ringing instrument comes to rest" {
  set_time_limit(120s)
  all = List.filled_by(6, id => Part { ..Part(id, Kind.all[id % 4]), ring: 120 })
  joints = List.filled_by(8, i => Joint {
    from: on(i % 6, 100 + 90 * i, y: 300),
    to: on((i + 1) % 6, 850 - 70 * i, y: 650),
    stiffness: 12,
  })

  var synth = built(made_of(all, joints: joints))
  play(edit synth, :bow, 0, 120)
  run(edit synth, 500)
  expect synth.network.bodies.all(body => not body.is_still())
  synth.obey(:hold([]))
  run(edit synth, 12_000)
  expect synth.is_at_rest()
}

// The partners, with just one resonance of the first ringing.
fn set_ringing(partners: Partners, pair: Match, joints: [Joint]) -> Synth {
  var synth = built(made_of([partners.first, partners.second], joints: joints))
  only_that_mode = List.filled_by(20, mode => if mode == pair.first { 1.0 } else { 0.0 })
  synth.network.bodies[0].push(only_that_mode, full_speed)
  synth
}

// The most of that resonance's energy that a lone suggested joint gets to the second part.
fn most_passed(partners: Partners, pair: Match, enough: F64 = 1.0) -> F64 {
  most_in_second(set_ringing(partners, pair, [partners.suggest(pair, Instrument())]), enough)
}

// This listens for 0.3 s. To save time, it stops once the energy is more than `enough`.
fn most_in_second(take synth: Synth, enough: F64) -> F64 {
  var most = 0.0
  for _ in 0..150 {
    run(edit synth, 2)
    most = max(most, math.sum(synth.energies()[1]))
    if most > enough { break }
  }

  most
}

test "between any two kinds, a suggested joint delivers a fifth of the energy before it fades" {
  set_time_limit(120s)
  for first in Kind.all {
    for second in Kind.all {
      partners = Partners { first: Part { ..Part(0, first), note: 45 }, second: Part(1, second) }
      for pair in partners.shared() { expect most_passed(partners, pair) > 0.2 }
    }
  }
}

// Two parts of any kinds, tunings and places, with a resonance that they share. Half of all parts
// get the shortest ring that's allowed, since that's the hardest case.
fn drawn_pair(seed: Int, shortest_ring: RingTime, highest_hertz: F64) -> (Partners, Match) {
  var rng = random.new(seed)
  loop {
    drawn = List.filled_by(2, id => Part {
      id,
      kind: Kind.all[rng.below(4)],
      note: 36 + rng.below(49),
      cents: rng.below(101) - 50,
      ring: shortest_ring + rng.below(2) * rng.below(121 - shortest_ring),
      x: rng.below(1001),
      y: rng.below(601),
    })

    partners = Partners { first: drawn[0], second: drawn[1] }
    shared = partners.shared().filter(pair => drawn[0].hertz(pair.first) <= highest_hertz)
    if not shared.is_empty() { return (partners, shared[rng.below(shared.size)]) }
  }
}

test "up to 3 kHz, between parts that ring for a second, a suggested joint delivers a tenth" (
  seed: u32,
) {
  set_time_limit(120s)
  (partners, pair) = drawn_pair(seed, 10, 3000.0)
  expect most_passed(partners, pair, enough: 0.1) > 0.1
}

test "at any pitch, it delivers a twentieth between such parts once they're tuned exactly" (
  seed: u32,
) {
  set_time_limit(120s)
  (partners, pair) = drawn_pair(seed, 10, 10_000.0)

  // The page can't tune a part beyond the range of notes, or a resonance over 10 kHz.
  tuned = Partners { ..partners, second: partners.in_tune(pair) else return }
  expect most_passed(tuned, pair, enough: 0.05) > 0.05
}

test "whatever the parts, a suggested joint delivers at least a part in 500" (seed: u32) {
  set_time_limit(120s)
  (partners, pair) = drawn_pair(seed, 2, 10_000.0)
  expect most_passed(partners, pair, enough: 0.002) > 0.002
}

// What README.md's measure gives for a whole instrument, on the synth that's heard.
pub fn heard_passing(design: Instrument, partners: Partners, pair: Match) -> F64 {
  var synth = built(design), most = 0.0
  only_that_mode = List.filled_by(20, mode => if mode == pair.first { 1.0 } else { 0.0 })
  synth.network.bodies[partners.first.id].push(only_that_mode, full_speed)
  for _ in 0..150 {
    run(edit synth, 2)
    most = max(most, math.sum(synth.energies()[partners.second.id]))
  }

  most
}

fn soft_joint(from: Spot, to: Spot, stiffness: Stiffness = 2) -> Joint {
  Joint { from: on(0, from.x, y: from.y), to: on(1, to.x, y: to.y), stiffness }
}

fn reversed(joint: Joint) -> Joint { Joint { ..joint, from: joint.to, to: joint.from } }

// One to three joints, each at any spots or from peak to peak, and either way round.
fn drawn_joints(partners: Partners, pair: Match, seed: Int) -> List<Joint> {
  var rng = random.new(seed)
  List.filled_by(1 + rng.below(3), _ => {
    [from, to] = [(partners.first, pair.first), (partners.second, pair.second)].map(
      ((part, mode)) => {
        best = peaks.of(part.kind, mode)
        anywhere = Spot { x: rng.below(1001), y: rng.below(1001) }
        if rng.below(2) == 0 { best[rng.below(best.size)] } else { anywhere }
      }
    ) else panic("a joint has two ends")

    joint = soft_joint(from, to, stiffness: 2 + rng.below(2))
    if rng.below(2) == 0 { joint } else { reversed(joint) }
  })
}

// How fast these joints really start the second resonance moving, where a soft joint from peak to
// peak scores 100. In one millisecond, such soft springs have no time to bend a resonance.
fn measured_coupling(partners: Partners, pair: Match, joints: List<Joint>) -> F64 {
  best = partners.suggest(pair, Instrument())
  moved = [joints, [soft_joint(best.from.spot, best.to.spot)]].map(it => {
    var synth = set_ringing(partners, pair, it)
    run(edit synth, 1)
    synth.energies()[1][pair.second].sqrt()
  })

  100.0 * moved[0] / moved[1]
}

test "whatever joints are there, no other peaks would pass more than the suggested ones" (
  seed: u32,
) {
  set_time_limit(120s)
  (partners, pair) = drawn_pair(seed, 10, 3000.0)
  joints = drawn_joints(partners, pair, seed)
  suggested = partners.suggest(pair, set_ringing(partners, pair, joints).design)
  ours = soft_joint(suggested.from.spot, suggested.to.spot)
  coupling = measured_coupling(partners, pair, joints + [ours])

  // Neighboring peaks move opposite ways, so two of each part's have every kind of pull.
  (starts, ends) =
    (peaks.of(partners.first.kind, pair.first), peaks.of(partners.second.kind, pair.second))
  for start in starts[..min(2, starts.size)] {
    for end in ends[..min(2, ends.size)] {
      expect measured_coupling(partners, pair, joints + [soft_joint(start, end)]) < coupling + 10.0
    }
  }
}

test "whatever joints are there, they pass at least as much as Coupled says" (seed: u32) {
  set_time_limit(120s)
  (partners, pair) = drawn_pair(seed, 10, 3000.0)
  joints = drawn_joints(partners, pair, seed)
  shown =
    partners.coupling(pair, set_ringing(partners, pair, joints).design) else panic("they're joined")
  expect measured_coupling(partners, pair, joints) > F64(shown) - 5.0
}

// The last resonance of a tube on this note is at 9.9 kHz.
fn high_tube(id: PartId, ring: RingTime, cents: Int = 0) -> Part {
  Part { ..Part(id, :tube), note: 59, cents: 45 + cents, ring }
}

test "the highest resonances outrun the stiffest spring, unless they're in tune and ring on" {
  pair = Match { first: 19, second: 19, cents: 0 }
  passed = [(120, 0), (120, -15), (2, 0), (2, -15)].map(((ring, cents)) => {
    partners = Partners { first: high_tube(0, ring), second: high_tube(1, ring, cents: cents) }
    expect partners.suggest(pair, Instrument()).stiffness == 12 or (ring, cents) == (120, 0)
    (100.0 * most_passed(partners, pair)).to_fixed(1)
  })

  expect passed == ["36.0", "2.3", "0.5", "0.4"]
}

test "a stiff joint to a third part bends a resonance out of a soft joint's reach" {
  partners = Partners { first: Part(0, :string), second: Part(1, :string) }
  pair = partners.shared()[0]
  passed = [1, 6, 12].map(stiffness => {
    var synth = set_ringing(partners, pair, []), design = copy synth.design
    design.put(Part(2, :plate))
    middle = on(1, 500)
    corner = on(2, 30, y: 30)
    expect design.join(Joint { from: middle, to: corner, stiffness })
    expect design.join(partners.suggest(pair, design))
    synth.obey(:build(design))
    (100.0 * most_in_second(synth, 1.0)).to_fixed(3)
  })

  // This is why a forecast has to stiffen the suggestion.
  expect passed == ["61.677", "5.125", "0.002"]
}

test "two joints on the same spots add up, whichever end each was dragged from" {
  partners = Partners { first: high_tube(0, 120), second: high_tube(1, 120) }
  joint = soft_joint(Spot { x: 0 }, Spot { x: 0 })
  pair = Match { first: 19, second: 19, cents: 0 }
  expect measured_coupling(partners, pair, [joint, reversed(joint)]).is_near(200.0, 5.0)
}

test "a harder blow is louder and brighter" {
  var levels = List<(F64, F64)>()
  for force in [0, 100] {
    var synth = built(made_of([Part(0, :string)]))
    synth.obey(:strike(Touch { exciter: :mallet, place: on(0, 500), force }))
    sound = run(edit synth, 200)
    levels.push((level_of(sound, 110.0), level_of(sound, 990.0) / level_of(sound, 110.0)))
  }

  expect levels[1].0 > 3.0 * levels[0].0 and levels[1].1 > 3.0 * levels[0].1
}

test "the bell clarinet's metal goes on singing after the breath, as its hint says" {
  var synth = built(Preset.bell_pipe.build())
  play(edit synth, :breath, 0, each(0, 60, 150))
  run(edit synth, 1500)
  synth.obey(:hold([]))
  run(edit synth, 1000)
  [tube, gong, plate, ..] =
    synth.energies().map(modes => math.sum(modes)) else panic("it has six bodies")
  expect gong > 0.05 and plate > 0.005 and tube < gong / 20.0
}
