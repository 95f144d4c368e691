// Whether the phrase is playing, and how far it has got. The synth keeps its time.
import ../physics/orders { Reading }
import ../physics/player { Playback }
import ../rules/instrument { Place }
import ../rules/phrase { Beat, Phrase }
import ./engine
import ./recording
import ./workshop

// This is none unless it's playing.
pub var beat: Beat? = none
pub var is_looped = false

// The phrase as the synth has it. It's none from Play until the synth has been told.
var sent: Phrase? = none

// Where its latest touches landed, oldest first.
var landed: List<Place> = []

// The places to mark on the bench. A part that has lost its touches may be a new one by now.
pub live marks: List<Place> = if workshop.design.phrase is some(played) {
  strokes = if @beat is some(reached) { played.strokes_at(reached) } else { [] }
  @landed.filter(place => played.touches(place.part)) + strokes.map(stroke => stroke.place)
} else {
  []
}

tested claim if @beat is not none { workshop.design.phrase is not none and not recording.is_on }

pub fn start() {
  if workshop.design.phrase is none { return }
  (@beat, @sent) = (0, none)
  engine.wake()
}

pub fn stop() { (@beat, @sent) = (none, none) }

pub fn toggle_loop() {
  if workshop.design.phrase is not none { @is_looped = not @is_looped }
}

pub fn next_order() -> Playback {
  if @beat is none { return :stopped }
  current = workshop.design.phrase else panic("a phrase that goes is stopped")
  if @sent == current { return :going_on }
  before = replace(edit @sent, current)
  if before is none { :starting(current) } else { :going_on_with(current) }
}

// A reading is out of date if she pressed Play or Stop while the synth was answering.
pub fn follow(reading: Reading) {
  if @sent is none { return }
  for place in reading.landed { mark(place) }
  if reading.beat is none { return stop() }
  @beat = reading.beat
}

action mark(place: Place) {
  overlap if running

  @landed.push(place)
  await sleep(200ms)
  _ = @landed.remove(0)
}
