import math

fn tuned_to(hertz: F64, ring_seconds: F64 = 10.0) -> Body {
  var body = Body()
  body.retune([rotation.ringing(hertz, ring_seconds)])
  body
}

// Two equal pendulums at 200 Hz swap their energy in half a second through this spring, since they
// beat at stiffness / (2π × 200) radians a second.
fn spring(from: Size, to: Size) -> Spring {
  angle = (math.tau * math.tau * 200.0).sqrt() / F64(rotation.steps_per_second)
  Spring {
    from: Anchor { body: from, grip: [Rotation(angle)] },
    to: Anchor { body: to, grip: [Rotation(-angle)] },
  }
}

fn struck(take bodies: List<Body>, take springs: List<Spring>) -> Network {
  bodies[0].push([1.0], 100_000_000.0)
  Network { bodies, springs }
}

fn run(edit network: Network, milliseconds: Int) {
  for _ in 0..rotation.steps_per_second * milliseconds / 1000 { network.step() }
}

fn share(network: Network, body: Size) -> F64 {
  network.bodies[body].energies()[0] / math.sum_of(network.bodies, it => it.energies()[0])
}

test "energy crosses a spring and comes back, as it does between two pendulums" {
  var network = struck([tuned_to(200.0), tuned_to(200.0)], [spring(0, 1)])
  run(edit network, 500)
  expect share(network, 1) > 0.99
  run(edit network, 500)
  expect share(network, 0) > 0.99
}

test "hardly any energy crosses to a body of another pitch" {
  var network = struck([tuned_to(200.0), tuned_to(260.0)], [spring(0, 1)])
  run(edit network, 505)
  expect 0.0 < share(network, 1) < 0.001
}

test "energy follows a chain of springs, and reaches nothing else" {
  bodies = List.filled(5, tuned_to(200.0))
  var network = struck(bodies, [spring(2, 1), spring(0, 1), spring(3, 4)])
  run(edit network, 500)
  expect network.bodies.map(it => it.is_still()) == [false, false, false, true, true]
}

test "a network comes to an exact stop" {
  var network = struck([tuned_to(200.0, ring_seconds: 1.0), tuned_to(200.0)], [spring(0, 1)])
  run(edit network, 1000)
  expect not network.is_still()
  run(edit network, 4000)
  expect network.is_still()
}
