// Runs the synth, and keeps the page's copy of where the energy is.
import browser
import sound
import ../physics/hands { Touch }
import ../physics/orders { Orders, Reading }
import ../physics/player { Event, Player }
import ../physics/rotation { steps_per_second }
import ../rules/energies { Energies }
import ../rules/parts { PartId }
import ../rules/pitch { Semitones }
import ./playback
import ./playing
import ./solo
import ./workshop

const tick = 16ms

pub var levels = Energies()
pub var is_at_rest = true
pub var is_muted = false
pub var has_no_audio = false

// A browser allows sound only after a press, so nothing starts until the first touch.
var has_started = false
var audio: AudioContext? = none

var waiting: List<Event> = []

// How far the latest touch, hers or the phrase's, has moved the whole instrument.
pub var transposition: Semitones = 0
var is_transposition_unsent = false

pub fn strike(touch: Touch) { @waiting.push(:strike(touch)) }

pub fn transpose(semitones: Semitones) {
  (@transposition, @is_transposition_unsent) = (semitones, true)
}

pub fn damp() { @waiting = [:damp] }

pub fn damp_part(part: PartId) { @waiting.push(:damp_part(part)) }

pub fn toggle_mute() { @is_muted = not @is_muted }

pub fn wake() {
  if @audio is none and window.supports("AudioContext") {
    @audio = AudioContext(sample_rate: steps_per_second) catch _ { none }
  }

  (@has_started, @is_at_rest) = (true, false)
  allow_sound()
}

// Some browsers count only the end of a finger's touch as permission, so that calls this too.
pub action allow_sound() {
  restart if running

  context = @audio else return
  if context.state != :running {
    await context.resume() catch _ {}
  }
}

task run_synth {
  run while @has_started
  restart on @is_muted

  // This starts a new synth.
  @is_transposition_unsent = true
  if not @is_muted {
    if @audio is some(context) { await play_aloud(context) }
    @has_no_audio = true
  }

  await play_silently()
}

// This returns only if the browser can't make the sound.
fn play_aloud(context: AudioContext) {
  var (node, kept) = await sound.keep(context, () => Player(), Player.fill, channels: 2) else return
  node.connect(context.destination)
  loop {
    batch = await next_orders()
    show(await kept.run((edit it) => batch.carry_out(edit it)))

    // A switch has to be over within 30 ms, and its fade takes 10, so it can't wait for a tick.
    await race(() => sleep(tick), () => { await until solo.id != batch.solo })
  }
}

// With no sound, the instrument runs on the page's own thread, so that it still glows.
fn play_silently() {
  var silent = Player(), reached = Clock.monotonic()
  loop {
    was_at_rest = copy @is_at_rest
    batch = await next_orders()
    if was_at_rest { reached = Clock.monotonic() }
    show(batch.carry_out(edit silent))
    await sleep(tick)

    // A busy page wakes late, so this goes by all the time that has really passed, or a loop would
    // drift.
    passed = (Clock.monotonic() - reached).ms()
    reached += Duration.from_ms(passed)
    var block = List.filled(2 * steps_per_second * min(passed, 100) / 1000, F32(0.0))
    silent.fill(edit block)
  }
}

fn next_orders() -> Orders {
  await until not @is_at_rest
  events = replace(edit @waiting, [])
  is_transposed = replace(edit @is_transposition_unsent, false)
  Orders {
    design: workshop.design.without_phrase(),
    transposition: if is_transposed { @transposition } else { none },
    events,
    held: playing.holds.strokes(),
    playback: playback.next_order(),
    is_looped: playback.is_looped,
    solo: solo.id,
  }
}

fn show(reading: Reading) {
  @levels.follow(reading.energies)
  playback.follow(reading)

  // A touch, or Play, may have come while the synth was answering.
  if not @is_transposition_unsent { @transposition = reading.transposition }
  @is_at_rest = reading.is_at_rest
    and @waiting.is_empty()
    and playing.holds.strokes().is_empty()
    and playback.beat is none
}
