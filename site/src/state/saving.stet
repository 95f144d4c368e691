// Saves the phrase's sound. It's worked out on another core, so the sound and a drag go on.
import worker
import widgets/toasts
import ../physics/wav
import ./workshop

pub action save_sound() {
  skip if running

  design = copy workshop.design
  played = copy design.phrase else return
  if await worker.run(() => wav.of(design, played)) is some(bytes) {
    Files.download(Files.from_bytes("grafted-instrument.wav", "audio/wav", bytes))
  } else {
    toasts.show("This browser couldn't work out the sound, so it wasn't saved.", kind: :error)
  }
}
