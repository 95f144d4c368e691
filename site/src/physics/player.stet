// The synth, with her hands on it and perhaps a phrase's. The phrase is timed by the synth's own
// steps, so neither a busy page nor the size of a block can move a touch.
import ../rules/instrument { Instrument, Place }
import ../rules/phrase { Beat, Phrase }
import ./hands { Stroke }
import ./rotation { steps_per_second }
import ./synth { Command, Synth }

const steps_per_beat = steps_per_second / phrase.beats_per_second

// Something that happens once, and isn't repeated on the next tick.
pub type Event = Command where it is :strike(_) | :hush | :hush_part(_)

// A phrase can be too large to send to the audio thread on every tick.
pub type Playback = stopped | starting(Phrase) | going_on | going_on_with(Phrase)

// - `held`: her own bows and breaths
// - `playing`: the phrase, for as long as it plays
// - `step`: how far this pass of it has got
// - `landed`: where it has touched since the page last asked
pub type Player {
  pub readonly synth: Synth = Synth(),
  pub readonly transposition: Int = 0,
  held: List<Stroke> = [],
  pub readonly playing: Phrase? = none,
  step: Int where it >= 0 = 0,
  is_looped: Bool = false,
  landed: List<Place> = [],
}

// The phrase, if there is one, touches none of these parts.
pub spec fn spares(playing: Phrase?, island: Set<Int>) -> Bool {
  if playing is some(played) {
    every cue in played.cues.value { not island.has(cue.touch.place.part) }
  } else {
    true
  }
}

pub fn Player.new() -> Player { Player {} }

pub fn Player.build(edit self, design: Instrument) { @synth.obey(:build(design)) }

pub fn Player.obey(edit self, event: Event) { @synth.obey(event) }

pub fn Player.transpose(edit self, cents: Int) {
  @transposition = cents
  @synth.obey(:transpose(cents))
}

// These are all of her own strokes from now on, and this is what the phrase is to do.
pub fn Player.follow(edit self, take held: List<Stroke>, playback: Playback, is_looped: Bool) {
  (@held, @is_looped) = (held, is_looped)
  match playback {
    :stopped => @playing = none
    :starting(started) => {
      @rewind()
      @playing = started
    }
    :going_on => {}
    // The last pass may have ended before the page heard of it.
    :going_on_with(changed) => if @playing is not none { @playing = changed }
  }

  @put_strokes_on()
}

// A stroke that lasts to the end of a pass mustn't run on into one that starts the next.
fn Player.rewind(edit self) {
  @step = 0
  @synth.obey(:hold(@held))
}

fn Player.put_strokes_on(edit self) { @synth.obey(:hold(@held + @phrase_strokes())) }

pub fn Player.phrase_strokes(self) -> List<Stroke> {
  @playing?.strokes_at(@step / steps_per_beat) else []
}

// Fills a block with samples for the left and the right ear in turn.
pub fn Player.fill(edit self, edit block: [F32]) {
  if @playing is none { return @synth.fill(edit block) }
  var done = 0
  while done < block.size / 2 {
    if @step % steps_per_beat == 0 { @begin_beat() }
    steps = min(block.size / 2 - done, steps_per_beat - @step % steps_per_beat)
    @synth.fill(edit block[2 * done..2 * (done + steps)])
    done += steps
    @advance(steps)
  }
}

fn Player.begin_beat(edit self) {
  played = copy @playing else return
  for cue in played.cues.value {
    if cue.start != @step / steps_per_beat { continue }
    @transpose(100 * cue.semitones)
    if cue.touch.exciter == :mallet { @synth.obey(:strike(cue.touch)) }
    @landed.push(cue.touch.place)
  }

  @put_strokes_on()
}

fn Player.advance(edit self, steps: Size) {
  @step += steps
  if @playing is some(played) and @step >= played.length * steps_per_beat {
    @rewind()
    if not @is_looped { @playing = none }
  }
}

// Returns none unless a phrase is playing.
pub fn Player.beat(self) -> Beat? {
  if @playing is none { none } else { @step / steps_per_beat }
}

pub fn Player.take_landed(edit self) -> List<Place> { replace(edit @landed, []) }

pub fn Player.is_at_rest(self) -> Bool { @playing is none and @synth.is_at_rest() }
