// A vibrating part, as the sum of its resonances.
import ../rules/shapes { mode_count }
import ./rotation { Decaying, Level, Rotation, has_decayed, max_level, square }

// One resonance, as it's moving.
type Oscillator { swing: Decaying, position: Level = 0, velocity: Level = 0 }

pub type Body { oscillators: List<Oscillator> }
  claim @oscillators.size <= mode_count

spec fn oscillator_energy(moving: Oscillator) -> Int {
  claim result >= 0

  square(moving.position) + square(moving.velocity)
}

pub spec fn body_energy(body: Body) -> Int {
  claim result >= 0

  body.oscillators.sum(oscillator_energy)
}

pub spec fn most_energy() -> Int { mode_count * 2 * square(max_level) }

pub proof fn energy_is_bounded(body: Body) {
  claim body_energy(body) <= most_energy()

  sum_bounds(body.oscillators, oscillator_energy, 0, 2 * square(max_level))
}

pub fn Body.new() -> Body {
  claim result.is_still() and body_energy(result) == 0

  Body { oscillators: [] }
}

pub fn Body.is_still(self) -> Bool {
  @oscillators.all(it => it.position == 0 and it.velocity == 0)
}

// Gives the body other resonances, which take over the motion of the old ones.
pub fn Body.retune(edit self, swings: [Decaying]) {
  proved require swings.size <= mode_count

  claim body_energy(self) <= body_energy(old self)
  claim if old @is_still() { @is_still() }

  @oscillators.truncate(swings.size)
  for i, swing in swings {
    if i < @oscillators.size {
      @oscillators[i].swing = swing
    } else {
      @oscillators.push(Oscillator { swing })
    }
  }
}

// Lets every resonance swing freely for one step.
pub fn Body.ring(edit self) {
  claim has_decayed(body_energy(old self), body_energy(self))
  claim if old @is_still() { @is_still() }

  for edit it in @oscillators {
    (it.position, it.velocity) = it.swing.turn(it.position, it.velocity)
  }
}

// Trades energy with a spring for one step, and returns the spring's new stretch. `grip` has a
// rotation for each resonance, which is larger the more that it moves under the spring.
pub fn Body.tug(edit self, grip: [Rotation], stretch: Level) -> Level {
  claim body_energy(self) + square(result) <= body_energy(old self) + square(stretch)
  claim if old @is_still() and stretch == 0 { @is_still() and result == 0 }

  var left = stretch
  for i, edit it in @oscillators { (left, it.velocity) = grip[i].turn(left, it.velocity) }

  left
}

// How fast a point is moving. `motions` says how much each resonance moves there.
pub fn Body.velocity_at(self, motions: [F64]) -> F64 {
  var velocity = 0.0
  for i, it in @oscillators { velocity += motions[i] * F64(it.velocity) }

  velocity
}

// Pushes on such a point. This is the only way for energy to get in.
pub fn Body.push(edit self, motions: [F64], impulse: F64) {
  for i, edit it in @oscillators {
    pushed = F64(it.velocity) + motions[i] * impulse
    it.velocity = pushed.to_int_clamped(-max_level, max_level)
  }
}

// What the body gives to the air. Neighboring resonances are heard with opposite signs, so that a
// blow doesn't make them all peak at once.
pub fn Body.sound(self) -> Int {
  claim if @is_still() { result == 0 }

  var sound = 0
  for i, it in @oscillators {
    sound += if i % 2 == 0 { it.velocity } else { -it.velocity }
  }

  sound
}

// The energy in each resonance.
pub fn Body.energies(self) -> List<F64> {
  claim @is_still() == every energy in result { energy == 0.0 }
  claim every energy in result { energy == 0.0 or 0.5 <= energy <= 2.5e18 }

  @oscillators.map(it => F64(it.position).powi(2) + F64(it.velocity).powi(2))
}
