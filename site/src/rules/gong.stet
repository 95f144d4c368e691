// A gong is a round plate whose rim is free to rise and fall, but not to tilt. Its resonances are
// Bessel functions. Points here are measured from the center, and the rim is 1 away.
import math { pi }

// A resonance has this many still lines through the center. Its wave number is a point at which the
// Bessel function of that order is level, as it has to be at the rim.
data Wave { diameters: Int, number: F64 }

const waves: List<Wave> = [
  (2, 3.0542), (0, 3.8317), (3, 4.2012), (4, 5.3176), (1, 5.3314),
  (5, 6.4156), (2, 6.7061), (0, 7.0156), (6, 7.5013), (3, 8.0152),
  (1, 8.5363), (7, 8.5778), (4, 9.2824), (8, 9.6474), (2, 9.9695),
  (0, 10.1735), (5, 10.5199), (9, 10.7114), (3, 11.3459), (1, 11.7060),
].map(((diameters, number)) => Wave { diameters, number })

// Where the Bessel function of each order has its first crest, which is its highest.
const first_crests = [0.0, 1.8412, 3.0542, 4.2012, 5.3176, 6.4156, 7.5013, 8.5778, 9.6474, 10.7114]

const crest_heights: List<F64> =
  List.filled_by(first_crests.size, order => bessel(order, first_crests[order]))

pub fn ratio(mode: Size) -> F64 { (waves[mode].number / waves[0].number).powi(2) }

pub fn motion(mode: Size, x: F64, y: F64) -> F64 {
  Wave { diameters, number } = waves[mode]
  outward = bessel(diameters, number * min(x.hypot(y), 1.0)) / crest_heights[diameters]
  outward * (F64(diameters) * y.atan2(x)).cos()
}

pub fn peaks(mode: Size) -> List<(F64, F64)> {
  Wave { diameters, number } = waves[mode]
  if diameters == 0 { return [(0.0, 0.0)] }
  radius = first_crests[diameters] / number
  List.filled_by(2 * diameters, i => {
    angle = pi * F64(i) / F64(diameters)
    (radius * angle.cos(), radius * angle.sin())
  })
}

// The power series of the Bessel function J. Thirty terms are plenty for these wave numbers.
fn bessel(order: Int, x: F64) -> F64 {
  var term = 1.0, sum = 0.0
  for k in 1..=order { term *= x / F64(2 * k) }
  for k in 1..=30 {
    sum += term
    term *= -x * x / F64(4 * k * (k + order))
  }

  sum
}

// These values are from Abramowitz and Stegun's tables.
expect bessel(0, 2.404826).is_near(0.0, 1e-6)
expect bessel(1, 10.0).is_near(0.0434727, 1e-6)
expect bessel(5, 5.0).is_near(0.2611405, 1e-6)

test "every resonance is level at the rim" {
  Wave { diameters, number } = waves[each(0..20)]
  expect bessel(diameters, number - 0.01).is_near(bessel(diameters, number + 0.01), 1e-6)
}
