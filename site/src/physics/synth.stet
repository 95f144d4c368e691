// The instrument as it sounds: a network, the hands on it, and the samples that come out.
import ../rules/energies { Energy, are_zero }
import ../rules/instrument { Instrument }
import ../rules/parts { PartId, max_parts }
import ../rules/pitch { Semitones }
import ./body { Body }
import ./decay { left_after }
import ./faders { Faders, are_settled, notches_left }
import ./hands { Hand, Stroke, Touch, full_speed, longest_blow }
import ./mixing
import ./network { Network, energy, is_quiet_island }
import ./rotation { has_decayed, steps_per_second }
import ./wiring

pub type Command =
  | build(Instrument)
  | transpose(Semitones)
  | strike(Touch)
  // These are all the bows and breaths from now on, so none can be left on by mistake.
  | hold(List<Stroke>)
  | damp
  | damp_part(PartId)

pub type Synth {
  design: Instrument = Instrument(),
  scale: F64 = 1.0,
  network: Network = wiring.empty_network(),
  hands: List<Hand> = [],
  pub readonly faders: Faders = Faders(),
}
  claim wiring.follows(@network, @design)
  claim @network.bodies.size == max_parts

pub spec fn design_of(synth: Synth) -> Instrument { synth.design }

pub spec fn energy_in(synth: Synth) -> Int { energy(synth.network) }

pub spec fn is_on(synth: Synth, stroke: Stroke) -> Bool {
  any hand in synth.hands { hand.touch == stroke }
}

// No bow or breath is on it, though a mallet may be.
pub spec fn is_let_go(synth: Synth) -> Bool {
  every hand in synth.hands { hand.touch.exciter == :mallet }
}

// Nothing at all is on it, not even a mallet.
pub spec fn is_untouched(synth: Synth) -> Bool { synth.hands.is_empty() }

pub fn Synth.new() -> Synth {
  claim is_untouched(result)
  claim every island: Set<Int> { is_left_alone(result, island) }

  Synth {}
}

pub fn Synth.obey(edit self, command: Command) {
  claim @design == if command is :build(design) { design } else { old @design }
  claim identical(@faders, old @faders)

  // A bow or a breath is on just if it's held and its part is there, so letting go takes it off.
  claim if command is :hold(touches) {
    every stroke: Stroke {
      is_on(self, stroke) == (touches.has(stroke) and @design.part(stroke.place.part) is not none)
    }
  }

  claim if command is :hold([]) { is_let_go(self) }

  claim if command is :damp_part(part) {
    is_still(self, part) and every hand in @hands { hand.touch.place.part != part }
  }

  claim if command is :damp { is_untouched(self) and energy(@network) == 0 }
  claim if is_untouched(old self) and not puts_hand_on(command) { is_untouched(self) }

  // Only a hand can add energy or wake a part, and no change to the design can.
  claim energy(@network) <= energy(old @network)
  claim every island: Set<Int> {
    if is_left_alone(old self, island)
        and wiring.is_island(@design, island)
        and not touches_island(command, island) {
      is_left_alone(self, island)
    }
  }

  match command {
    :build(design) => @rebuild(design, @scale)
    :transpose(semitones) => @rebuild(@design, pitch.scale_for(semitones))
    :strike(touch) => if @hand_for(touch) is some(hand) { @hands.push(hand) }
    :hold(touches) => @hold(touches)
    :damp_part(part) => {
      @network.bodies[part] = Body()
      @hands.retain(hand => hand.touch.place.part != part)
      wiring.rewire(edit @network, @design, @scale)
    }
    :damp => {
      (@network, @hands) = (wiring.empty_network(), [])
      wiring.rewire(edit @network, @design, @scale)
    }
  }
}

spec fn puts_hand_on(command: Command) -> Bool {
  match command {
    :strike(_) => true
    :hold(touches) => not touches.is_empty()
    else => false
  }
}

spec fn touches_island(command: Command, island: Set<Int>) -> Bool {
  match command {
    :strike(touch) => island.has(touch.place.part)
    :hold(touches) => any touch in touches { island.has(touch.place.part) }
    else => false
  }
}

fn Synth.rebuild(edit self, take design: Instrument, scale: F64) {
  if design == @design and scale == @scale { return }
  (@design, @scale) = (design, scale)
  wiring.rewire(edit @network, @design, scale)
  @hands = @hands.filter_map(hand => @hand_after(hand, hand.touch))
}

// Returns none if the touched part isn't there.
fn Synth.hand_for(self, touch: Touch) -> Hand? {
  Hand(touch, try @design.part(touch.place.part), @scale)
}

fn Synth.hand_after(self, earlier: Hand, touch: Touch) -> Hand? {
  var hand = try @hand_for(touch)
  hand.take_over_from(earlier)
  hand
}

fn Synth.hold(edit self, touches: [Stroke]) {
  var kept = @hands.filter(hand => hand.touch.exciter == :mallet)
  for touch in touches {
    earlier = @hands.find_where(
      it => it.touch.exciter == touch.exciter and it.touch.place.part == touch.place.part
    )
    next = if earlier is some(i) { @hand_after(@hands[i], touch) } else { @hand_for(touch) }
    kept.push(next else continue)
  }

  @hands = kept
}

// From now on only this part is to be heard, or all of them if it's none.
pub fn Synth.solo(edit self, heard: PartId?) {
  claim @faders.solo == heard

  // It damps nothing, and takes no hand off.
  claim identical(self, Synth { ..old self, faders: @faders })

  // Nothing that's sounding jumps, and nothing that's still has to wait for a fade.
  claim every part: PartId {
    if is_still(self, part) {
      faders.has_arrived(@faders, part)
    } else {
      @faders.notches[part] == (old @faders).notches[part]
    }
  }

  @faders.aim(heard)

  // A still part can't click, and its fade would let through a blow that comes with the solo.
  for part in 0..max_parts {
    if @network.bodies[part].is_still() { @faders.skip_fade(part) }
  }
}

// These parts are still, no spring leads out of them, and no hand is on them.
pub spec fn is_left_alone(synth: Synth, island: Set<Int>) -> Bool {
  is_quiet_island(synth.network, island)
    and every hand in synth.hands { not island.has(hand.touch.place.part) }
}

// Fills a block with samples for the left and the right ear in turn.
pub fn Synth.fill(edit self, edit block: [F32]) {
  claim @design == old @design

  // The motion is that of plain steps, which know nothing of a solo.
  claim after_steps(old @network, old @hands, block.size / 2) is some((moved, hands_after))
    and identical(@network, moved)
    and identical(@hands, hands_after.filter(hand => not hand.has_bounced_off()))

  // A fade moves a notch at each step, and so is over within 10 ms.
  claim @faders.solo == old @faders.solo
  claim every part: PartId {
    notches_left(@faders, part) == max(0, notches_left(old @faders, part) - block.size / 2)
  }

  claim if block.size / 2 >= steps_per_second / 100 { are_settled(@faders) }

  // A mallet leaves by itself, so once the rest have been let go, one block leaves it untouched.
  claim every stroke: Stroke { is_on(self, stroke) == is_on(old self, stroke) }
  claim if block.size >= 2 * longest_blow {
    every hand in @hands { hand.touch.exciter != :mallet }
  }

  claim if block.size >= 2 * longest_blow and is_let_go(old self) { is_untouched(self) }

  // With no hand on it, the instrument dies away.
  claim if is_untouched(old self) {
    is_untouched(self) and energy(@network) <= left_after(energy(old @network), block.size / 2)
  }

  // Parts that no spring links to a hand stay exactly still.
  claim every island: Set<Int> {
    if is_left_alone(old self, island) { is_left_alone(self, island) }
  }

  // Once it's at rest, the speakers get exact silence.
  claim if old @is_at_rest() {
    @is_at_rest() and every i in 0..block.size / 2 * 2 { block[i] == 0.0 }
  }

  for frame in 0..block.size / 2 {
    invariant every i, hand in @hands { hand.touch == (old @hands)[i].touch and hand.age >= frame }
    invariant if is_untouched(old self) {
      energy(@network) <= left_after(energy(old @network), frame)
    }

    invariant identical(some((@network, @hands)), after_steps(old @network, old @hands, frame))
    invariant every part: PartId {
      notches_left(@faders, part) == max(0, notches_left(old @faders, part) - frame)
    }

    @step()
    @faders.step()
    (block[2 * frame], block[2 * frame + 1]) = @listen()
  }

  @hands.retain(hand => not hand.has_bounced_off())
}

spec fn after_steps(wired: Network, hands: List<Hand>, steps: Int) -> (Network, List<Hand>)? {
  require hands.size <= Size.max_items()

  claim if result is some(after) { after.1.size == hands.size }

  if steps <= 0 { return (wired, hands) }
  (moved, hands_after) = try after_steps(wired, hands, steps - 1)
  after_step(moved, hands_after)
}

// Only proofs call this. Its result is optional because they read a call that panics as none.
fn after_step(take wired: Network, take hands: List<Hand>) -> (Network, List<Hand>)? {
  claim if result is some(after) { after.1.size == old hands.size }

  move_on(edit wired, edit hands)
  (wired, hands)
}

// However hard it was played, 68 untouched seconds leave no energy at all.
pub proof fn comes_to_rest(synth: Synth) {
  claim left_after(energy(synth.network), 68 * steps_per_second) == 0

  network.energy_is_bounded(synth.network)
  decay.reaches_zero(energy(synth.network), 68)
}

fn Synth.step(edit self) {
  claim @hands.size == old @hands.size
  claim every i, hand in @hands {
    hand.touch == (old @hands)[i].touch and hand.age == (old @hands)[i].age + 1
  }

  claim if old @hands.is_empty() {
    @hands.is_empty() and has_decayed(energy(old @network), energy(@network))
  }

  claim every island: Set<Int> {
    if is_left_alone(old self, island) { is_left_alone(self, island) }
  }

  move_on(edit @network, edit @hands)
}

fn move_on(edit wired: Network, edit hands: List<Hand>) {
  for edit hand in hands { hand.play(edit wired.bodies[hand.touch.place.part]) }
  if not wired.is_still() { wired.step() }
}

fn Synth.listen(self) -> (F32, F32) {
  claim if @network.is_still() { result == (0.0, 0.0) }

  mixing.mix(@design.parts, @network.bodies, @faders)
}

pub spec fn is_still(synth: Synth, part: PartId) -> Bool { synth.network.bodies[part].is_still() }

// The energy in each resonance of each part, by the part's id.
pub fn Synth.energies(self) -> List<List<Energy>> {
  claim result.size == max_parts
  claim every part: PartId { are_zero(result[part]) == is_still(self, part) }

  @network.bodies.map(body => energies_in(body))
}

fn energies_in(moving: Body) -> List<Energy> {
  claim are_zero(result) == moving.is_still()

  moving.energies().map(it => it / (full_speed * full_speed))
}

pub fn Synth.is_at_rest(self) -> Bool { @hands.is_empty() and @network.is_still() }
