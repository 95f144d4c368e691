// Saves the phrase's sound. It's worked out on another core, so the sound and a drag go on.
import worker
import widgets/toasts
import ../physics/wav
import ./solo
import ./workshop

pub action save_sound() {
  skip if running

  design = copy workshop.design
  played = copy design.phrase else return

  // The file has the very samples that Play gives, so it follows a solo.
  soloed = copy solo.part
  if await worker.run(() => wav.of(design, played, solo: soloed?.id)) is some(bytes) {
    Files.download(Files.from_bytes("grafted-instrument.wav", "audio/wav", bytes))
    if soloed is some(part) {
      toasts.show("Saved only {part.name()}, since it was soloed. Hear all to save every part.")
    }
  } else {
    toasts.show("This browser couldn't work out the sound, so it wasn't saved.", kind: :error)
  }
}
