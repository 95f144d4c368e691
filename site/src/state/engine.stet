// Runs the synth, and keeps the page's copy of where the energy is.
import browser
import sound
import ../physics/hands { Stroke, Touch }
import ../physics/rotation { steps_per_second }
import ../physics/synth { Command, Synth }
import ../rules/energies { Energies, Energy }
import ../rules/parts { PartId }
import ./workshop

const tick = 16ms

data Reading { energies: List<List<Energy>>, is_at_rest: Bool }

pub var levels = Energies()
pub var is_at_rest = true
pub var is_muted = false
pub var has_no_audio = false

// A browser allows sound only after a press, so nothing starts until the first touch.
var has_started = false
var audio: AudioContext? = none

var waiting: List<Command> = []
var held: List<Stroke> = []

// How many cents the keys have moved the whole instrument.
pub var transposition = 0

pub fn strike(touch: Touch) {
  @waiting.push(:strike(touch))
  wake()
}

pub fn hold(take touches: List<Stroke>) {
  @held = touches
  if not @held.is_empty() { wake() }
}

pub fn transpose(cents: Int) { @transposition = cents }

pub fn hush() { @waiting = [:hush] }

pub fn hush_part(part: PartId) { @waiting.push(:hush_part(part)) }

pub fn toggle_mute() { @is_muted = not @is_muted }

fn wake() {
  if @audio is none and window.supports("AudioContext") {
    @audio = AudioContext(sample_rate: steps_per_second) catch _ { none }
  }

  (@has_started, @is_at_rest) = (true, false)
  allow_sound()
}

// Some browsers count only the end of a finger's touch as permission, so that calls this too.
pub action allow_sound() {
  restart if running

  context = @audio else return
  if context.state != :running {
    await context.resume() catch _ {}
  }
}

task run_synth {
  run while @has_started
  restart on @is_muted

  if not @is_muted {
    if @audio is some(context) { await play_aloud(context) }
    @has_no_audio = true
  }

  await play_silently()
}

// This returns only if the browser can't make the sound.
fn play_aloud(context: AudioContext) {
  var (node, kept) = await sound.keep(context, () => Synth(), Synth.fill, channels: 2) else return
  node.connect(context.destination)
  loop {
    commands = await next_commands()
    show(await kept.run((edit it) => obey_and_read(edit it, commands)))
    await sleep(tick)
  }
}

// With no sound, the instrument runs on the page's own thread, so that it still glows.
fn play_silently() {
  var silent = Synth()
  loop {
    commands = await next_commands()
    show(obey_and_read(edit silent, commands))
    began = Clock.monotonic()
    await sleep(tick)

    // A busy page wakes late, so this goes by the time that has really passed.
    passed = min(Clock.monotonic() - began, 100ms)
    var block = List.filled(2 * steps_per_second * passed.ms() / 1000, F32(0.0))
    silent.fill(edit block)
  }
}

// Each batch says all that the synth should be doing, so the two can't drift apart.
fn next_commands() -> List<Command> {
  await until not @is_at_rest
  var commands: List<Command> = [:build(workshop.design), :transpose(@transposition)]
  commands.append(replace(edit @waiting, []))
  commands.push(:hold(@held))
  commands
}

fn obey_and_read(edit target: Synth, commands: [Command]) -> Reading {
  for command in commands { target.obey(command) }

  Reading { energies: target.energies(), is_at_rest: target.is_at_rest() }
}

fn show(reading: Reading) {
  @levels.follow(reading.energies)

  // A touch may have come while the synth was answering.
  @is_at_rest = reading.is_at_rest and @waiting.is_empty() and @held.is_empty()
}
