import random
import ../physics/measures { heard_passing }
import ./examples { made_of, on }
import ./instrument { Joint, Place }
import ./parts { Part, PartId, RingTime }
import ./presets { Preset }
import ./shapes { Kind, Spot }

// Three or four parts with some springs among them, and a resonance that two of them share.
fn drawn_instrument(seed: Int) -> (Instrument, Partners, Match) {
  var rng = random.new(seed)
  loop {
    var design = Instrument()
    count = 3 + rng.below(2)
    for id in 0..count {
      design.put(Part {
        ..Part(id, Kind.all[rng.below(4)]),
        note: 36 + rng.below(49),
        cents: rng.below(101) - 50,
        ring: 2 + min(1, rng.below(4)) * rng.below(119),
      })
    }

    ids = List.filled_by(count, id => id)
    for _ in 0..=rng.below(3) {
      [from, to] = two_of(ids, edit rng)
          .map(id => Place { part: id, spot: Spot { x: rng.below(1001), y: rng.below(1001) } })
        else panic("a joint has two ends")
      _ = design.join(Joint { from, to, stiffness: 1 + rng.below(12) })
    }

    chosen = two_of(ids, edit rng)
    partners = Partners { first: design.parts[chosen[0]], second: design.parts[chosen[1]] }
    shared = partners.shared()
    if not shared.is_empty() { return (design, partners, shared[rng.below(shared.size)]) }
  }
}

fn two_of(take ids: List<Int>, edit rng: random.Rng) -> List<Int> {
  rng.shuffle(edit ids)
  ids[..2]
}

fn with_joint(take design: Instrument, joint: Joint) -> Instrument {
  expect design.join(joint)
  design
}

fn forecast_for(design: Instrument, partners: Partners, pair: Match) -> Forecast? {
  question_about(design, partners, pair)?.answer()
}

fn fraction(share: Share) -> F64 { F64(share) / 1e9 }

test "in any instrument, a suggestion passes a fifth if any stiffer one would, or says truly why" (
  seed: u32,
) {
  set_time_limit(120s)
  (design, partners, pair) = drawn_instrument(seed)
  soft = partners.suggest(pair, design)
  if partners.coupling(pair, design) == 100 { return }
  found = forecast_for(design, partners, pair)
  expect (found is none) == partners.opposes(pair, design, soft.from.spot, soft.to.spot)
  forecast = found else return

  // The figure is what's then heard, and the advice says the same once the joint is there.
  joined = with_joint(design, Joint { ..soft, stiffness: forecast.stiffness })
  heard = heard_passing(joined, partners, pair)
  expect fraction(forecast.passes).is_near(heard, 1e-6)
  expect (forecast.trouble is none) == (heard >= 0.2)
  expect forecast_for(joined, partners, pair)?.passes == forecast.passes

  for stiffness in soft.stiffness..=(if heard >= 0.2 { forecast.stiffness - 1 } else { 12 }) {
    other = heard_passing(with_joint(design, Joint { ..soft, stiffness }), partners, pair)
    expect other < 0.2 and other < heard + 1e-6
  }

  if forecast.trouble is none | some(:out_of_tune) { return }
  var lasting = copy joined
  for id in [partners.first.id, partners.second.id] {
    lasting.put(Part { ..joined.parts[id], ring: 120 })
  }

  expect (forecast.trouble == :fades) == (heard_passing(lasting, partners, pair) >= 2.0 * heard)
}

// The stiffness, the percent and the trouble, for two parts' shared resonance at this position.
fn advice(
  design: Instrument,
  first: PartId,
  second: PartId,
  position: Size,
) -> (Int, Int?, Trouble?) {
  partners = Partners { first: design.parts[first], second: design.parts[second] }
  forecast =
    forecast_for(design, partners, partners.shared()[position]) else panic("nothing needs cutting")
  (forecast.stiffness, forecast.percent(), forecast.trouble)
}

test "on the first bench, the gong calls for a stiffer joint at 220 Hz, but not at 660 Hz" {
  design = Preset.gong_string.build()
  expect advice(design, 0, 2, 0) == (7, 26, none) and advice(design, 0, 2, 1) == (8, 45, none)
}

test "a joint that's already there is told the softest stiffness that's enough" {
  found = [7, 6, 3].map(stiffness => {
    joint = Joint { from: on(2, 0), to: on(0, 250), stiffness }
    advice(with_joint(Preset.gong_string.build(), joint), 0, 2, 0)
  })

  expect found[0] == (7, 26, none)
  expect found[1] == (6, 8, :needs(7)) and found[2] == (3, none, :needs(7))
}

test "the stiffer a string is held by a plate, the stiffer the joint to its twin" {
  (holding, stiffness, percent) = each((1, 3, 62), (6, 5, 44), (12, 10, 21))
  design = with_joint(made_of([Part(0, :string), Part(1, :string), Part(2, :plate)]), Joint {
    from: on(1, 500),
    to: on(2, 30, y: 30),
    stiffness: holding,
  })

  expect advice(design, 0, 1, 0) == (stiffness, percent, none)
}

// Their twentieth resonances are near 9.9 kHz.
fn high_tubes(ring: RingTime, second_cents: Int) -> Instrument {
  tube = Part { ..Part(0, :tube), note: 59, cents: 45, ring }
  made_of([tube, Part { ..tube, id: 1, cents: second_cents }])
}

test "the tuning is blamed only if putting it right would double what passes" {
  expect advice(high_tubes(120, 30), 0, 1, 19) == (12, 2, :out_of_tune)
  expect advice(high_tubes(120, 45), 0, 1, 19) == (10, 36, none)
  expect advice(high_tubes(2, 30), 0, 1, 19) == (12, none, :fades)
  expect advice(high_tubes(2, 45), 0, 1, 19) == (12, none, :fades)
}

test "a joint that no stiffness would help gets the same warnings" {
  joint = Joint { from: on(0, 0), to: on(1, 0), stiffness: 9 }
  expect advice(with_joint(high_tubes(120, 30), joint), 0, 1, 19) == (9, none, :out_of_tune)
  expect advice(with_joint(high_tubes(2, 30), joint), 0, 1, 19) == (9, none, :fades)
}

// The tube's fifth resonance is 14 cents under the string's eighteenth, and it's tuned as high as
// it goes.
test "the tuning is blamed even if only the first part could put it right" {
  tube = Part { ..Part(1, :tube), note: 84, cents: 50, ring: 120 }
  string = Part { ..Part(0, :string), note: 73, cents: -36, ring: 120 }
  expect advice(made_of([string, tube]), 0, 1, 4).2 == :out_of_tune
}

test "there's no figure where she has to cut a joint to make room" {
  var design = Preset.gong_string.build()
  while design.join(design.joints[0]) {}
  partners = Partners { first: design.parts[0], second: design.parts[2] }
  expect question_about(design, partners, partners.shared()[0]) is none
}
