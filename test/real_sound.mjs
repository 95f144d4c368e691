#!/usr/bin/env node
// A page test's browser never runs the audio thread. So this plays the built page in a real
// Chromium, in real time, and listens to what it sends to the speakers.
import { setTimeout as sleep } from "node:timers/promises"
import { matching, named, visit } from "./support/page.mjs"

// Unlike the tap in support/listening.mjs, this is on in time for the very first blow.
function eavesdrop() {
  let ear
  const connect = AudioNode.prototype.connect
  AudioNode.prototype.connect = function (target) {
    ear ??= new AnalyserNode(this.context, { fftSize: 8192, smoothingTimeConstant: 0 })
    if (target === this.context.destination) connect.call(this, ear)
    return connect.call(this, target)
  }
  window.loudness = () => {
    const samples = new Float32Array(8192)
    ear?.getFloatTimeDomainData(samples)
    return Math.max(...samples.map(Math.abs))
  }
  window.pitch = () => {
    const levels = new Float32Array(4096)
    ear.getFloatFrequencyData(levels)
    return levels.indexOf(Math.max(...levels)) * ear.context.sampleRate / 8192
  }
}

await visit(null, async ({ read, until, mouseDown, mouseUp, mouseClick, keyDown, keyUp }) => {
  async function expectSoon(what, expression) {
    await until(expression, { what, seconds: 20 })
    console.log(`ok: ${what}`)
  }

  const [string, tube] = [[matching("#bench"), 0.18, 140 / 600], [matching("#bench"), 0.115, 440 / 600]]
  await expectSoon("the page is drawn", "!!document.querySelector('#bench')")
  await mouseClick(...string)
  await expectSoon("the very first blow is heard", "loudness() > 0.05")
  await mouseClick(named("Damp"))
  await expectSoon("damping leaves exact silence", "loudness() === 0")

  await mouseClick(named("Mute"))
  await sleep(200)
  await mouseClick(named("Mute"))
  await mouseClick(named("Breath"))
  await mouseDown(...tube)
  await expectSoon("the tube sings 220 Hz after unmuting", "loudness() > 0.05 && Math.abs(pitch() - 220) < 4")
  await mouseUp(...tube)
  await expectSoon("it dies away to exact silence", "loudness() === 0")

  await keyDown("h")
  await expectSoon("a held letter blows the tube", "loudness() > 0.05")
  await mouseClick(named("Mute"))
  await expectSoon("muting leaves no breath behind on the audio thread", "loudness() === 0")
  await mouseClick(named("Mute"))
  await expectSoon("the letter is heard again", "loudness() > 0.05")
  await read("dispatchEvent(new Event('blur'))")
  await expectSoon("going to another window lets go of it", "loudness() === 0")

  await keyUp("h")
  await keyDown("h")
  await expectSoon("the letter plays afresh", "loudness() > 0.05")
  await mouseClick(matching("[aria-label='First partner']"))
  await expectSoon("a picker's list opens", "!!document.querySelector('select:open')")
  await keyUp("h")
  await expectSoon("a letter that's let go over that list doesn't stick", "loudness() === 0")
}, `(${eavesdrop})()`)
