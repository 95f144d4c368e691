import ./examples { made_of, on }

// A string at 110 Hz, and a tube at 220 Hz.
const string_and_tube = Partners { first: Part(0, :string, x: 250), second: Part(1, :tube, x: 750) }

test "a tube an octave up shares every fourth overtone of a string" {
  shared = string_and_tube.shared()
  expect shared.map(it => (it.first, it.second)) == [(1, 0), (5, 1), (9, 2), (13, 3), (17, 4)]
  expect shared.all(it => it.cents == 0)
}

test "15 cents apart is shared, and 16 is a near miss" {
  sign = each(1, -1)
  near = Partners { ..string_and_tube, second: Part { ..Part(1, :tube), cents: 15 * sign } }
  expect near.shared().map(it => it.cents) == List.filled(5, 15 * sign)
  far = Partners { ..string_and_tube, second: Part { ..Part(1, :tube), cents: 16 * sign } }
  miss = Match { first: 1, second: 0, cents: 16 * sign }
  expect far.shared().is_empty() and far.near_miss() == miss
  expect far.in_tune(miss) == Part(1, :tube)
}

test "resonances that are too high to sound aren't shared" {
  high = Part { ..Part(0, :tube), note: 81 }
  expect Partners { first: high, second: Part { ..high, id: 1 } }.shared().size == 6
}

test "the suggestion joins the peaks that are nearest each other" {
  joint = string_and_tube.suggest(Match { first: 1, second: 0, cents: 0 }, Instrument())
  expect joint.from.spot.x == 750 and joint.to.spot.x == 0
}

test "every shared resonance gets a suggestion that couples it fully" (first: Part, second: Part) {
  partners = Partners { first: Part { ..first, id: 0 }, second: Part { ..second, id: 1 } }
  for pair in partners.shared() {
    var design = made_of([partners.first, partners.second])
    expect design.join(partners.suggest(pair, design)) and partners.coupling(pair, design) == 100
  }
}

test "coupling is the product of the motions, whichever way round the joint is" {
  var design = made_of([string_and_tube.first, string_and_tube.second])
  pair = Match { first: 1, second: 0, cents: 0 }
  expect string_and_tube.coupling(pair, design) is none

  on_tube = on(1, 667)
  expect design.join(Joint { from: on(0, 500), to: on_tube })
  expect string_and_tube.coupling(pair, design) == 0
  expect design.join(Joint { from: on_tube, to: on(0, 83) })
  expect string_and_tube.coupling(pair, design) == 25
}

test "a joint that pulls the other way takes off as much as its stiffness says" {
  var design = made_of([string_and_tube.first, string_and_tube.second])
  pair = Match { first: 1, second: 0, cents: 0 }
  to = on(1, 0)
  for (x, stiffness) in [(250, 8), (750, 6)] {
    expect design.join(Joint { from: on(0, x), to, stiffness })
  }

  expect string_and_tube.coupling(pair, design) == 75
  expect string_and_tube.suggest(pair, design).from.spot.x == 250
}
