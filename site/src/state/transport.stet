// Record, Play and Stop, and all else that stops a recording or a phrase.
import ./engine
import ./playback
import ./playing
import ./recording { Stamp }

pub fn stop(at: Stamp) {
  recording.stop(at)
  playback.stop()
}

pub fn play(at: Stamp) {
  stop(at)
  playback.start()
}

pub fn toggle_recording(at: Stamp) {
  was_on = recording.is_on
  stop(at)
  if not was_on { recording.start() }
}

pub fn toggle_playback(at: Stamp) {
  if playback.beat is none { play(at) } else { stop(at) }
}

pub fn damp(at: Stamp) {
  stop(at)
  playing.damp()
}

pub fn toggle_mute(at: Stamp) {
  stop(at)
  engine.toggle_mute()
}

task stop_on_hiding {
  loop {
    await Window.wait_for(["visibilitychange"])
    if not Window.is_visible() { stop(recording.now()) }
  }
}
