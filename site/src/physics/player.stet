// The synth, with her hands on it and perhaps a phrase's. The phrase is timed by the synth's own
// steps, so neither a busy page nor the size of a block can move a touch.
import ../rules/instrument { Instrument, Place }
import ../rules/parts { PartId }
import ../rules/phrase { Beat, Phrase }
import ../rules/pitch { Semitones }
import ./decay { left_after }
import ./faders { are_settled }
import ./hands { Stroke, longest_blow }
import ./rotation { steps_per_second }
import ./synth { Command, Synth, energy_in, is_left_alone, is_let_go, is_on, is_untouched }
import ./wiring

const steps_per_beat = steps_per_second / phrase.beats_per_second

// Something that happens once, and isn't repeated on the next tick.
pub type Event = Command where it is :strike(_) | :damp | :damp_part(_)

// A phrase can be too large to send to the audio thread on every tick.
pub type Playback = stopped | starting(Phrase) | going_on | going_on_with(Phrase)

// - `held`: her own bows and breaths
// - `phrase`: the one that it's performing, for as long as that lasts
// - `step`: how far this pass of it has got
// - `landed`: where it has touched since the page last asked
pub type Player {
  pub readonly synth: Synth = Synth(),
  pub readonly transposition: Semitones = 0,
  held: List<Stroke> = [],
  pub readonly phrase: Phrase? = none,
  step: Int where it >= 0 = 0,
  is_looped: Bool = false,
  landed: List<Place> = [],
}

// The phrase, if there is one, touches none of these parts.
pub spec fn spares(performed: Phrase?, island: Set<Int>) -> Bool {
  if performed is some(played) {
    every cue in played.cues.value { not island.has(cue.touch.place.part) }
  } else {
    true
  }
}

// She holds nothing, so any bow or breath belongs to a phrase that's still playing.
pub spec fn is_released(player: Player) -> Bool {
  player.held.is_empty() and (player.phrase is not none or is_let_go(player.synth))
}

// These parts are still, no joint leads out of them, and neither she nor the phrase plays them.
pub spec fn is_spared(player: Player, island: Set<Int>) -> Bool {
  is_left_alone(player.synth, island)
    and wiring.is_island(synth.design_of(player.synth), island)
    and spares(player.phrase, island)
    and every stroke in player.held { not island.has(stroke.place.part) }
}

pub fn Player.new() -> Player {
  claim result.phrase is none and is_released(result)
  claim result.synth.faders.solo is none and are_settled(result.synth.faders)
  claim every island: Set<Int> { is_spared(result, island) }

  Player {}
}

pub fn Player.build(edit self, design: Instrument) { @synth.obey(:build(design)) }

pub fn Player.obey(edit self, event: Event) { @synth.obey(event) }

pub fn Player.solo(edit self, heard: PartId?) { @synth.solo(heard) }

pub fn Player.transpose(edit self, semitones: Semitones) {
  @transposition = semitones
  @synth.obey(:transpose(semitones))
}

// These are all of her own strokes from now on, and this is what the phrase is to do.
pub fn Player.follow(edit self, take held: List<Stroke>, playback: Playback, is_looped: Bool) {
  claim @held == old held
  claim synth.design_of(@synth) == synth.design_of(old @synth)
  claim every stroke: Stroke {
    is_on(@synth, stroke)
      == ((@held.has(stroke) or @phrase_strokes().has(stroke))
        and synth.design_of(@synth).part(stroke.place.part) is not none)
  }

  claim if is_untouched(old @synth) and @held.is_empty() and @phrase is none {
    is_untouched(@synth)
  }

  claim every island: Set<Int> {
    if is_left_alone(old @synth, island)
        and wiring.is_island(synth.design_of(@synth), island)
        and spares(@phrase, island)
        and every stroke in @held { not island.has(stroke.place.part) } {
      is_spared(self, island)
    }
  }

  (@held, @is_looped) = (held, is_looped)
  match playback {
    :stopped => @phrase = none
    :starting(started) => {
      @rewind()
      @phrase = started
    }
    :going_on => {}
    // The last pass may have ended before the page heard of it.
    :going_on_with(changed) => if @phrase is not none { @phrase = changed }
  }

  @put_strokes_on()
}

// A stroke that lasts to the end of a pass mustn't run on into one that starts the next.
fn Player.rewind(edit self) {
  @step = 0
  @synth.obey(:hold(@held))
}

fn Player.put_strokes_on(edit self) {
  claim every island: Set<Int> {
    if is_spared(old self, island) { is_spared(self, island) }
  }

  @synth.obey(:hold(@held + @phrase_strokes()))
}

pub fn Player.phrase_strokes(self) -> List<Stroke> {
  claim if @phrase is none { result.is_empty() }
  claim every island: Set<Int> {
    if spares(@phrase, island) {
      every stroke in result { not island.has(stroke.place.part) }
    }
  }

  @phrase?.strokes_at(@step / steps_per_beat) else []
}

// Fills a block with samples for the left and the right ear in turn.
pub fn Player.fill(edit self, edit block: [F32]) {
  // A phrase can end here, but not start or change, and it takes its bows and breaths with it.
  claim @phrase is none or @phrase == old @phrase
  claim if is_released(old self) { is_released(self) }

  // It can't change a solo, or start a fade.
  claim @synth.faders.solo == old @synth.faders.solo
  claim if are_settled(old @synth.faders) { are_settled(@synth.faders) }

  // Once it has stopped and she has let go, the instrument dies away to exact silence.
  claim if old @phrase is none and is_released(old self) and block.size >= 2 * longest_blow {
    is_untouched(@synth)
  }

  claim if old @phrase is none and is_untouched(old @synth) {
    is_untouched(@synth) and energy_in(@synth) <= left_after(energy_in(old @synth), block.size / 2)
  }

  claim if old @is_at_rest() {
    @is_at_rest() and every i in 0..block.size / 2 * 2 { block[i] == 0.0 }
  }

  // A phrase wakes no part that has no chain of joints to those that it touches.
  claim every island: Set<Int> {
    if is_spared(old self, island) { is_spared(self, island) }
  }

  if @phrase is none { return @synth.fill(edit block) }
  var done = 0
  while done < block.size / 2 {
    if @step % steps_per_beat == 0 { @begin_beat() }
    steps = min(block.size / 2 - done, steps_per_beat - @step % steps_per_beat)
    @synth.fill(edit block[2 * done..2 * (done + steps)])
    done += steps
    @advance(steps)
  }
}

fn Player.begin_beat(edit self) {
  claim every island: Set<Int> {
    if is_spared(old self, island) { is_spared(self, island) }
  }

  played = copy @phrase else return
  for cue in played.cues.value {
    if cue.start != @step / steps_per_beat { continue }
    @transpose(cue.semitones)
    if cue.touch.exciter == :mallet { @synth.obey(:strike(cue.touch)) }
    @landed.push(cue.touch.place)
  }

  @put_strokes_on()
}

fn Player.advance(edit self, steps: Size) {
  claim every island: Set<Int> {
    if is_spared(old self, island) { is_spared(self, island) }
  }

  @step += steps
  if @phrase is some(played) and @step >= played.length * steps_per_beat {
    @rewind()
    if not @is_looped { @phrase = none }
  }
}

// Returns none unless a phrase is playing.
pub fn Player.beat(self) -> Beat? {
  if @phrase is none { none } else { @step / steps_per_beat }
}

pub fn Player.take_landed(edit self) -> List<Place> { replace(edit @landed, []) }

pub fn Player.is_at_rest(self) -> Bool { @phrase is none and @synth.is_at_rest() }
