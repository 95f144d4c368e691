// Mallets, bows and breath. A bow or a breath answers the motion under it, which is what makes a
// steady stroke or a steady wind turn into a note.
import json { Json }
import math { pi }
import ../rules/instrument { Place }
import ../rules/parts { Part }
import ../rules/shapes { Mode, Percent }
import ./body { Body }
import ./rotation { steps_per_second }

pub type Exciter = mallet | bow | breath
pub Exciter is Json
pub data Touch is Json { exciter: Exciter, place: Place, force: Percent }

// The velocity of a firm blow or a brisk bow. Speeds in this file are fractions of it.
pub const full_speed = 100_000_000.0

// A bow or a breath, which stays on for as long as it's held.
pub type Stroke = Touch where it.exciter != :mallet

// The softest blow lasts this many steps.
pub const longest_blow = 40

pub type Hand {
  pub readonly touch: Touch,
  contact: Contact,
  pub readonly age: Int where it >= 0 = 0,
  noise: u32 = 1,
}

// How the spot under a hand responds.
// - `motions`: how much each resonance moves there
// - `felt`: how much of each one the hand feels
// - `mobility`: the speed that it gains at once from an impulse of 1
// - `impedance`: the impulse at each step that would keep it at a speed of 1, if no wave came back
data Contact { motions: List<F64>, felt: List<F64>, mobility: F64, impedance: F64 }

fn contact_with(part: Part, touch: Touch, scale: F64) -> Contact {
  motions = part.kind.motions(touch.place.spot)
  felt = List.filled_by(motions.size, mode => motions[mode] * feel_for(touch.exciter, part, mode))
  mobility = math.sum_of(motions[..part.resonances(scale: scale).size], motion => motion * motion)
  impedance = 8.0 * part.hertz(0) * scale / F64(steps_per_second)
  Contact { motions, felt, mobility, impedance }
}

// A plate's high resonances would take the reed over, and squeal. So there it's too slow to follow
// much above four times the note.
fn feel_for(exciter: Exciter, part: Part, mode: Mode) -> F64 {
  if exciter != :breath or part.kind != :plate { return 1.0 }
  1.0 / (1.0 + (part.kind.ratio(mode) / 4.0).powi(2))
}

pub fn Hand.new(touch: Touch, part: Part, scale: F64) -> Hand {
  claim result.touch == touch

  Hand { touch, contact: contact_with(part, touch, scale) }
}

// Goes on with an earlier hand's stroke, so that sliding a bow doesn't start its note again.
pub fn Hand.take_over_from(edit self, earlier: Hand) {
  (@age, @noise) = (earlier.age, earlier.noise)
}

pub fn Hand.has_bounced_off(self) -> Bool {
  claim if @touch.exciter != :mallet { not result } else if @age >= longest_blow { result }

  @touch.exciter == :mallet and @age >= @blow_steps()
}

// Plays for one step.
pub fn Hand.play(edit self, edit body: Body) {
  claim @touch == old @touch and @age == old @age + 1

  speed = body.velocity_at(@contact.felt) / full_speed
  impulse = match @touch.exciter {
    :mallet => @strike()
    :bow => @rub(speed)
    :breath => @breathe(speed)
  }

  body.push(@contact.motions, impulse * full_speed)
  @age += 1
}

fn Hand.force(self) -> F64 { F64(@touch.force) / 100.0 }

fn Hand.loudness(self) -> F64 { 0.25 + 0.75 * @force() }

// A stroke or a breath swells over its first 30 ms.
fn Hand.swell(self) -> F64 { min(1.0, F64(@age) / (0.03 * F64(steps_per_second))) }

// A harder blow is shorter, and so brighter.
fn Hand.blow_steps(self) -> Int { longest_blow - @touch.force * 32 / 100 }

fn Hand.strike(self) -> F64 {
  if @has_bounced_off() { return 0.0 }
  steps = F64(@blow_steps())
  @loudness() * pi / (2.0 * steps) * (pi * (F64(@age) + 0.5) / steps).sin()
}

// The hair sticks to the spot for as long as it can. Once it slips, it grips less the faster it
// goes.
fn Hand.rub(edit self, speed: F64) -> F64 {
  bow_speed = 0.6 * @loudness()
  slip = bow_speed * @swell() - speed
  grip = 1.2 * bow_speed * @contact.impedance * (1.0 + 0.1 * @next_noise())
  if slip.abs() < grip * @contact.mobility { return slip / @contact.mobility }
  slip.sign() * grip * (0.3 + 0.7 / (1.0 + 2.0 * slip.abs() / bow_speed))
}

// The breath passes a reed, which the difference in pressure closes.
fn Hand.breathe(edit self, pressure: F64) -> F64 {
  closing_pressure = 2.0 * @loudness()
  wind = 0.48 * @swell() * (1.0 + 0.04 * @next_noise())
  difference = wind - pressure / closing_pressure
  opening = (1.0 - difference).clamp(0.0, 1.0)
  flow = opening * difference.sign() * difference.abs().sqrt()
  0.2 * flow * closing_pressure * @contact.impedance
}

// White noise from -1 to 1, by a linear congruential generator.
fn Hand.next_noise(edit self) -> F64 {
  @noise = @noise *% 1_664_525 +% 1_013_904_223
  F64(@noise) / 2_147_483_648.0 - 1.0
}
