// Which resonances two parts share, and where a joint would pass each one best.
import math { tau }
import ./instrument { Instrument, Joint, Place, Stiffness }
import ./layout { point_of }
import ./parts { Part }
import ./peaks { is_peak }
import ./pitch
import ./shapes { Mode, Percent, Spot, mode_count }

// Two resonances are shared if they're at most this many cents apart.
pub const tolerance = 15

// One resonance of each part. The second is `cents` above the first.
pub data Match { first: Mode, second: Mode, cents: Int }

// Two different parts.
pub data Partners { first: Part, second: Part } where first.id != second.id

// Returns none if either resonance is too high to sound.
fn Partners.compare(self, first: Mode, second: Mode) -> Match? {
  (from, to) = (@first.hertz(first), @second.hertz(second))
  if max(from, to) > parts.highest_hertz { return none }
  Match { first, second, cents: pitch.cents_between(from, to) }
}

spec fn is_match(partners: Partners, pair: Match) -> Bool {
  partners.compare(pair.first, pair.second) == pair
}

fn Partners.all_matches(self) -> List<Match> {
  claim every pair: Match { result.has(pair) == is_match(self, pair) }

  var found = List<Match>()
  for first in 0..mode_count {
    for second in 0..mode_count {
      invariant every it: Match {
        found.has(it)
          == (is_match(self, it) and (it.first < first or it.first == first and it.second < second))
      }

      if @compare(first, second) is some(pair) { found.push(pair) }
    }
  }

  found
}

// The shared resonances, from the lowest.
pub fn Partners.shared(self) -> List<Match> {
  claim every pair: Match {
    result.has(pair) == (is_match(self, pair) and -15 <= pair.cents <= 15)
  }

  @all_matches().filter(pair => pair.cents.abs() <= tolerance)
}

// The closest pair among each part's four lowest resonances that retuning the second part could
// bring together. It's none if they share one of those already.
pub fn Partners.near_miss(self) -> Match? {
  // It never offers to give up a low resonance that they share, and otherwise offers any that it
  // can.
  spec shares_one = any pair in @shared() { pair.first < 4 and pair.second < 4 }
  spec can_tune_one = any pair in @all_matches() {
    pair.first < 4 and pair.second < 4 and @in_tune(pair) is not none
  }

  claim (result is not none) == (can_tune_one and not shares_one)

  low = @all_matches().filter(pair => pair.first < 4 and pair.second < 4)
  if low.any(pair => pair.cents.abs() <= tolerance) { return none }
  low.filter(pair => @in_tune(pair) is not none).min_by(pair => pair.cents.abs())
}

// The second part, retuned so that the two resonances agree. It's none if that can't be done.
pub fn Partners.in_tune(self, pair: Match) -> Part? {
  // Tuning a resonance never takes it out of hearing.
  claim if result is some(tuned) { tuned.hertz(pair.second) <= parts.highest_hertz }

  tuned = try @second.raised_by(-pair.cents)
  if tuned.hertz(pair.second) <= parts.highest_hertz { tuned } else { none }
}

// A joint that couples the two resonances as strongly as any can. Their coupling is the product of
// their motions at its ends, so it goes from a peak to a peak. This picks the shortest such that
// adds to what the design's joints already pass.
pub fn Partners.suggest(self, pair: Match, design: Instrument) -> Joint {
  claim never panics
  claim result.from.part == @first.id and is_peak(@first.kind, pair.first, result.from.spot)
  claim result.to.part == @second.id and is_peak(@second.kind, pair.second, result.to.spot)

  // It pulls against the joints that are already there only if every pair of peaks would.
  claim if @opposes(pair, design, result.from.spot, result.to.spot) {
    every start in peaks.of(@first.kind, pair.first) {
      every end in peaks.of(@second.kind, pair.second) { @opposes(pair, design, start, end) }
    }
  }

  all = @peak_pairs(pair)
  helpful = all.filter(((start, end)) => not @opposes(pair, design, start, end))
  choices = if helpful.is_empty() { all } else { helpful }
  (from, to) = choices.min_by(((start, end)) => @span(start, end)) else panic("there are peaks")
  Joint {
    from: Place { part: @first.id, spot: from },
    to: Place { part: @second.id, spot: to },
    stiffness: @stiffness_for(pair),
  }
}

// Each peak of the first resonance, with each peak of the second.
fn Partners.peak_pairs(self, pair: Match) -> List<(Spot, Spot)> {
  claim never panics
  claim not result.is_empty()
  claim every ends in result {
    is_peak(@first.kind, pair.first, ends.0) and is_peak(@second.kind, pair.second, ends.1)
  }

  claim every start in peaks.of(@first.kind, pair.first) {
    every end in peaks.of(@second.kind, pair.second) { result.has((start, end)) }
  }

  ends = peaks.of(@second.kind, pair.second)
  peaks.of(@first.kind, pair.first).flat_map(start => ends.map(end => (start, end)))
}

// Whether a joint from the first part to the second would undo some of what their joints pass.
pub fn Partners.opposes(self, pair: Match, design: Instrument, from: Spot, to: Spot) -> Bool {
  @pull(pair, from, to) * @net_pull(pair, design) < 0.0
}

// The product of the resonances' motions at a joint's ends. It's 100 or -100 from peak to peak.
fn Partners.pull(self, pair: Match, from: Spot, to: Spot) -> F64 {
  @first.kind.swing(pair.first, from) * @second.kind.swing(pair.second, to) / 100.0
}

fn Partners.pull_of(self, pair: Match, joint: Joint) -> F64 {
  if joint.from.part == @first.id { return @pull(pair, joint.from.spot, joint.to.spot) }
  @pull(pair, joint.to.spot, joint.from.spot)
}

// Joints between the same parts add up, so two that pull opposite ways cancel.
fn Partners.net_pull(self, pair: Match, design: Instrument) -> F64 {
  math.sum_of(
    @joints_in(design),
    joint => instrument.spring_constant(joint.stiffness) * @pull_of(pair, joint),
  )
}

fn Partners.joints_in(self, design: Instrument) -> List<Joint> {
  design.joints.filter(joint => @are_linked_by(joint))
}

fn Partners.are_linked_by(self, joint: Joint) -> Bool {
  joint.touches(@first.id) and joint.touches(@second.id)
}

fn Partners.span(self, from: Spot, to: Spot) -> F64 {
  point_of(@first, from).distance_to(point_of(@second, to))
}

// The softest spring that swaps the energy faster than the resonances drift apart or die, and at
// least once a second. That's for the two parts alone, so a forecast may call for a stiffer one.
fn Partners.stiffness_for(self, pair: Match) -> Stiffness {
  hertz = @first.hertz(pair.first)
  drift = (hertz - @second.hertz(pair.second)).abs()
  life = min(@first.ring_seconds(pair.first), @second.ring_seconds(pair.second))
  wanted = max(1.0, max(2.5 * drift, 4.0 / life))
  for stiffness in instrument.softest..instrument.stiffest {
    swaps_per_second = instrument.spring_constant(stiffness) / (tau * tau * hertz)
    if swaps_per_second >= wanted { return stiffness }
  }

  instrument.stiffest
}

// How well the best placed joint between the partners couples two resonances, less whatever their
// other joints cancel. A lone suggested one scores 100. It's none if they have no joint.
pub fn Partners.coupling(self, pair: Match, design: Instrument) -> Percent? {
  net = @net_pull(pair, design)
  @joints_in(design).map(joint => @coupling_by(pair, joint, net)).max()
}

fn Partners.coupling_by(self, pair: Match, joint: Joint, net: F64) -> Percent {
  own = @pull_of(pair, joint)
  left = own.sign() * net / instrument.spring_constant(joint.stiffness)
  min(own.abs(), left).round().to_int_clamped(0, 100)
}

// The position in the design of the newest joint that couples them fully.
pub fn Partners.best_placed(self, pair: Match, design: Instrument) -> Size? {
  net = @net_pull(pair, design)
  design.joints.find_last_where(
    joint => @are_linked_by(joint) and @coupling_by(pair, joint, net) == 100
  )
}
