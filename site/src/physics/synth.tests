import math
import ../rules/examples { made_of, on, reversed }
import ../rules/instrument { Joint, Place, Stiffness }
import ../rules/parts { Part }
import ../rules/presets { Preset }
import ../rules/shapes { Kind, Mode, Spot, Thousandths }
import ./hands { Exciter }
import ./measures { level_of }

pub fn built(design: Instrument) -> Synth {
  var synth = Synth()
  synth.obey(:build(design))
  synth
}

// Just one resonance of one part is moving.
pub fn set_ringing(design: Instrument, part: PartId, mode: Mode) -> Synth {
  var synth = built(design)
  only_that_mode = List.filled_by(20, it => if it == mode { 1.0 } else { 0.0 })
  synth.network.bodies[part].push(only_that_mode, full_speed)
  synth
}

pub fn play(edit synth: Synth, exciter: Exciter, part: PartId, x: Thousandths) {
  touch = Touch { exciter, place: on(part, x, y: 400), force: 60 }
  synth.obey(if exciter == :mallet { :strike(touch) } else { :hold([touch]) })
}

// Returns what the left ear hears.
pub fn run(edit synth: Synth, milliseconds: Int) -> ignorable List<F64> {
  var block = List.filled(64 * milliseconds, F32(0.0))
  synth.fill(edit block)
  List.filled_by(block.size / 2, frame => F64(block[2 * frame]))
}

test "a string that's struck in the middle sounds only its odd overtones" {
  var synth = built(made_of([Part(0, :string)]))
  play(edit synth, :mallet, 0, 500)
  sound = run(edit synth, 200)
  expect [110.0, 330.0, 550.0].all(hertz => level_of(sound, hertz) > 0.04)
  expect [165.0, 220.0, 440.0].all(hertz => level_of(sound, hertz) < 0.002)
}

test "a bow gives a string the sawtooth motion that Helmholtz saw" {
  var synth = built(made_of([Part(0, :string)]))
  play(edit synth, :bow, 0, 120)
  run(edit synth, 3000)
  sizes = synth.energies()[0].map(it => it.sqrt())
  for mode in 1..5 {
    expect (sizes[mode] * F64(mode + 1) / sizes[0]).is_near(1.0, 0.25)
  }
}

test "a tube sings for as long as it's blown, and then falls exactly silent" {
  var synth = built(made_of([Part(0, :tube)]))
  play(edit synth, :breath, 0, 0)
  run(edit synth, 1500)
  expect level_of(run(edit synth, 100), 220.0) > 0.04
  synth.obey(:hold([]))

  // It falls 75 dB a second, and rounding stops it once it's about 95 dB down.
  run(edit synth, 1400)
  expect synth.is_at_rest() and run(edit synth, 10).all(sample => sample == 0.0)
}

test "transposing moves what's already ringing" {
  var synth = built(made_of([Part(0, :string)]))
  play(edit synth, :mallet, 0, 500)
  run(edit synth, 10)
  synth.obey(:transpose(12))
  sound = run(edit synth, 200)
  expect level_of(sound, 220.0) > 0.04 and level_of(sound, 110.0) < 0.002
}

test "carrying a part across the bench doesn't damp the instrument" {
  var design = Preset.chain.build(), carried = built(design)
  play(edit carried, :mallet, 0, 200)
  var left_alone = copy carried
  for x in 200..260 {
    design.put(Part { ..design.parts[0], x })
    carried.obey(:build(design))
    run(edit carried, 16)
    run(edit left_alone, 16)
  }

  expect total_energy(carried) == total_energy(left_alone)
}

fn total_energy(synth: Synth) -> F64 { math.sum_of(synth.energies(), modes => math.sum(modes)) }

data Link { from: PartId, to: PartId, start: Spot, end: Spot, stiffness: Stiffness }

fn built_from(first: Part, others: [Part], links: [Link]) -> Synth {
  var all: List<Part> = [first]
  all.extend(others)
  var design = made_of(all)
  for link in links.filter(it => it.from != it.to) {
    _ = design.join(Joint {
      from: Place { part: all[link.from % all.size].id, spot: link.start },
      to: Place { part: other_id(all, link), spot: link.end },
      stiffness: link.stiffness,
    })
  }

  built(design)
}

// Prefers a part that exists, so that most generated links become joints.
fn other_id(all: [Part], link: Link) -> PartId {
  (from, to) = (all[link.from % all.size].id, all[link.to % all.size].id)
  if from == to { (to + 1) % 6 } else { to }
}

fn chained_to(design: Instrument, played: PartId) -> Set<Int> {
  var reached = Set<Int>()
  reached.add(played)
  for _ in design.parts {
    for joint in design.joints {
      if reached.has(joint.from.part) { reached.add(joint.to.part) }
      if reached.has(joint.to.part) { reached.add(joint.from.part) }
    }
  }

  reached
}

test "any instrument keeps its unjoined parts silent, and no hand stays on it" (
  played: Part,
  others: List<Part>,
  links: List<Link>,
  exciter: Exciter,
  x: Thousandths,
) {
  var synth = built_from(played, others, links)
  play(edit synth, exciter, played.id, x)
  expect run(edit synth, 4).all(sample => sample.abs() < 1.0)
  synth.obey(:hold([]))
  run(edit synth, 2)
  chained = chained_to(synth.design, played.id)
  for id, body in synth.network.bodies { expect chained.has(id) or body.is_still() }
  expect synth.hands.is_empty()
}

test "a part that isn't joined changes not one sample of what's heard" (
  played: Part,
  loose: Part,
  exciter: Exciter,
  x: Thousandths,
) {
  var alone = built(made_of([Part { ..played, id: 0 }]))
  var beside = built(made_of([Part { ..loose, id: 1 }, Part { ..played, id: 0 }]))
  play(edit alone, exciter, 0, x)
  play(edit beside, exciter, 0, x)
  expect run(edit beside, 4) == run(edit alone, 4)
}

test "turning any joints round changes not one sample of what's heard" (
  played: Part,
  others: List<Part>,
  links: List<Link>,
  turned: u8,
  x: Thousandths,
) {
  var synth = built_from(played, others, links)
  joints = List.filled_by(synth.design.joints.size, i => {
    if (turned >> i) & 1 == 1 { reversed(synth.design.joints[i]) } else { synth.design.joints[i] }
  })

  var twin = built(made_of(synth.design.parts, joints: joints))
  play(edit synth, :mallet, played.id, x)
  play(edit twin, :mallet, played.id, x)
  expect run(edit twin, 4) == run(edit synth, 4)
}

test "moving any part, or adding or changing a loose one, disturbs nothing that's ringing" (
  played: Part,
  others: List<Part>,
  links: List<Link>,
  changed: Part,
  x: Thousandths,
) {
  var synth = built_from(played, others, links)
  play(edit synth, :mallet, played.id, x)
  run(edit synth, 2)
  var twin = copy synth, design = copy synth.design
  ringing = chained_to(design, played.id)
  if ringing.has(changed.id) and design.part(changed.id) is some(part) {
    design.put(Part { ..part, x: changed.x, y: changed.y })
  } else {
    design.put(changed)
  }

  twin.obey(:build(design))
  run(edit synth, 2)
  run(edit twin, 2)
  for id in ringing { expect twin.energies()[id] == synth.energies()[id] }
}

test "each part is heard from its side of the bench" {
  var synth = built(made_of([Part(0, :string, x: 0)]))
  play(edit synth, :mallet, 0, 250)
  var block = List.filled(200, F32(0.0))
  synth.fill(edit block)
  expect F64(block[198] / block[199]).is_near(4.0, 0.1)
}

test "a blow that was meant for a removed part doesn't land on the one that takes its id" {
  var synth = built(made_of([Part(0, :string)]))
  play(edit synth, :mallet, 0, 250)
  synth.obey(:damp_part(0))
  expect run(edit synth, 2).all(sample => sample == 0.0)
}

test "a mallet of any force leaves within one of the browser's blocks, and a bow stays" {
  var synth = built(made_of([Part(0, :string)]))
  place = on(0, 120)
  synth.obey(:strike(Touch { exciter: :mallet, place, force: each(0, 50, 100) }))
  play(edit synth, :bow, 0, 300)
  expect synth.hands.map(hand => hand.touch.exciter) == [:mallet, :bow]
  var block = List.filled(2 * 128, F32(0.0))
  synth.fill(edit block)
  expect synth.hands.map(hand => hand.touch.exciter) == [:bow]
}

test "the largest, stiffest and longest ringing instrument comes to rest" {
  set_time_limit(120s)
  all = List.filled_by(6, id => Part { ..Part(id, Kind.all[id % 4]), ring: 120 })
  joints = List.filled_by(8, i => Joint {
    from: on(i % 6, 100 + 90 * i, y: 300),
    to: on((i + 1) % 6, 850 - 70 * i, y: 650),
    stiffness: 12,
  })

  var synth = built(made_of(all, joints: joints))
  play(edit synth, :bow, 0, 120)
  run(edit synth, 500)
  expect synth.network.bodies.all(body => not body.is_still())
  synth.obey(:hold([]))
  run(edit synth, 12_000)
  expect synth.is_at_rest()
}

test "a harder blow is louder and brighter" {
  var levels = List<(F64, F64)>()
  for force in [0, 100] {
    var synth = built(made_of([Part(0, :string)]))
    synth.obey(:strike(Touch { exciter: :mallet, place: on(0, 500), force }))
    sound = run(edit synth, 200)
    levels.push((level_of(sound, 110.0), level_of(sound, 990.0) / level_of(sound, 110.0)))
  }

  expect levels[1].0 > 3.0 * levels[0].0 and levels[1].1 > 3.0 * levels[0].1
}

test "the bell clarinet's metal goes on singing after the breath, as its hint says" {
  var synth = built(Preset.bell_pipe.build())
  play(edit synth, :breath, 0, each(0, 60, 150))
  run(edit synth, 1500)
  synth.obey(:hold([]))
  run(edit synth, 1000)
  [tube, gong, plate, ..] =
    synth.energies().map(modes => math.sum(modes)) else panic("it has six bodies")
  expect gong > 0.05 and plate > 0.005 and tube < gong / 20.0
}
