// Bodies, and the springs between them. The claims on `step` are why an instrument dies away, and
// why a part that isn't joined to the played one stays silent.
import ./body { Body, body_energy, most_energy }
import ./rotation { Decaying, Level, Rotation, has_decayed, max_level, square }

// A spring slowly relaxes, so it can't hold energy forever either.
const relaxing = rotation.ringing(0.0, 2.0)

// One end of a spring, and its grip on each resonance of the body there.
pub data Anchor { body: Size, grip: List<Rotation> }
pub data Spring { from: Anchor, to: Anchor, stretch: Level = 0 }
pub data Network { bodies: List<Body>, springs: List<Spring> }

pub spec fn spring_energy(spring: Spring) -> Int { square(spring.stretch) }

pub spec fn energy(network: Network) -> Int {
  claim result >= 0

  network.bodies.sum(body_energy) + network.springs.sum(spring_energy)
}

pub proof fn energy_is_bounded(network: Network) {
  claim energy(network)
    <= network.bodies.size * most_energy() + network.springs.size * square(max_level)

  prove every it in network.bodies { body_energy(it) <= most_energy() } by {
    body.energy_is_bounded(it)
  }

  sum_bounds(network.bodies, body_energy, 0, most_energy())
}

// No spring leads out of this group of bodies, and nothing in it is moving. The bodies that have no
// chain of springs to a played one are always such a group.
pub spec fn is_quiet_island(network: Network, island: Set<Int>) -> Bool {
  are_still(network.bodies, island) and every spring in network.springs { is_idle(spring, island) }
}

pub spec fn are_still(bodies: [Body], island: Set<Int>) -> Bool {
  every i, body in bodies {
    if island.has(i) { body.is_still() }
  }
}

pub spec fn is_idle(spring: Spring, island: Set<Int>) -> Bool {
  island.has(spring.from.body) == island.has(spring.to.body)
    and (spring.stretch == 0 or not island.has(spring.from.body))
}

// The two bodies that each spring links.
pub spec fn links(network: Network) -> [(Int, Int)] {
  network.springs.map(spring => (Int(spring.from.body), Int(spring.to.body)))
}

pub fn Network.step(edit self) {
  claim links(self) == links(old self)
  claim has_decayed(energy(old self), energy(self))
  claim every island: Set<Int> {
    if is_quiet_island(old self, island) { is_quiet_island(self, island) }
  }

  for edit body in @bodies { body.ring() }
  prove has_decayed((old @bodies).sum(body_energy), @bodies.sum(body_energy))

  for edit spring in @springs { spring.stretch = relaxed(spring.stretch) }
  prove has_decayed((old @springs).sum(spring_energy), @springs.sum(spring_energy))

  // The springs only move the energy that's left from one place to another.
  spec left = energy(self)
  for i in 0..@springs.size {
    invariant energy(self) <= left

    @springs[i].stretch = tug_both_ends(edit @bodies, @springs[i])
  }
}

fn relaxed(stretch: Level) -> Level {
  claim has_decayed(square(stretch), square(result))
  claim if stretch == 0 { result == 0 }

  relaxing.turn(stretch, 0).0
}

fn tug_both_ends(edit bodies: List<Body>, spring: Spring) -> Level {
  claim bodies.sum(body_energy) + square(result)
    <= (old bodies).sum(body_energy) + square(spring.stretch)

  // The end that's tugged second lags a little, so every spring has to agree on which that is.
  if spring.from.body < spring.to.body {
    stretch = bodies[spring.from.body].tug(spring.from.grip, spring.stretch)
    bodies[spring.to.body].tug(spring.to.grip, stretch)
  } else {
    stretch = bodies[spring.to.body].tug(spring.to.grip, spring.stretch)
    bodies[spring.from.body].tug(spring.from.grip, stretch)
  }
}

pub fn Network.is_still(self) -> Bool {
  claim result == (energy(self) == 0)

  @bodies.all(body => body.is_still()) and @springs.all(spring => spring.stretch == 0)
}
