#!/usr/bin/env node
// A page test's browser never runs the audio thread. So this plays the built page in a real
// Chromium, in real time, and listens to what it sends to the speakers.
import { setTimeout as sleep } from "node:timers/promises"
import { withPage } from "./support/chromium.mjs"

function eavesdrop() {
  let ear
  const connect = AudioNode.prototype.connect
  AudioNode.prototype.connect = function (target) {
    ear ??= new AnalyserNode(this.context, { fftSize: 8192, smoothingTimeConstant: 0 })
    if (target === this.context.destination) connect.call(this, ear)
    return connect.call(this, target)
  }
  window.loudness = () => {
    const samples = new Float32Array(8192)
    ear?.getFloatTimeDomainData(samples)
    return Math.max(...samples.map(Math.abs))
  }
  window.pitch = () => {
    const levels = new Float32Array(4096)
    ear.getFloatFrequencyData(levels)
    return levels.indexOf(Math.max(...levels)) * ear.context.sampleRate / 8192
  }
}

await withPage(process.env.SITE, `(${eavesdrop})()`, async command => {
  const read = async expression =>
    (await command("Runtime.evaluate", { expression, returnByValue: true }))?.result.value

  async function expectSoon(what, expression) {
    for (let tries = 0; !(await read(expression)); tries++) {
      if (tries === 400) throw new Error(`It never happened that ${what}.`)
      await sleep(50)
    }
    console.log(`ok: ${what}`)
  }

  // The point is given as fractions of the element's width and height.
  async function mouse(type, selector, across = 0.5, down = 0.5) {
    const box = await read(`document.querySelector("${selector}").getBoundingClientRect().toJSON()`)
    const [x, y] = [box.x + across * box.width, box.y + down * box.height]
    await command("Input.dispatchMouseEvent", { type, x, y, button: "left", clickCount: 1 })
  }

  async function click(...where) {
    await mouse("mousePressed", ...where)
    await mouse("mouseReleased", ...where)
  }

  const letter = type => command("Input.dispatchKeyEvent", { type, key: "h", code: "KeyH" })

  const [string, tube] = [["#bench", 0.18, 140 / 600], ["#bench", 0.115, 440 / 600]]
  await expectSoon("the page is drawn", "!!document.querySelector('#bench')")
  await click(...string)
  await expectSoon("the very first blow is heard", "loudness() > 0.05")
  await click("[aria-label=Damp]")
  await expectSoon("damping leaves exact silence", "loudness() === 0")

  await click("[aria-label=Mute]")
  await sleep(200)
  await click("[aria-label=Mute]")
  await click(".segmented button:nth-of-type(3)")
  await mouse("mousePressed", ...tube)
  await expectSoon("the tube sings 220 Hz after unmuting", "loudness() > 0.05 && Math.abs(pitch() - 220) < 4")
  await mouse("mouseReleased", ...tube)
  await expectSoon("it dies away to exact silence", "loudness() === 0")

  await letter("keyDown")
  await expectSoon("a held letter blows the tube", "loudness() > 0.05")
  await click("[aria-label=Mute]")
  await expectSoon("muting leaves no breath behind on the audio thread", "loudness() === 0")
  await click("[aria-label=Mute]")
  await expectSoon("the letter is heard again", "loudness() > 0.05")
  await read("dispatchEvent(new Event('blur'))")
  await expectSoon("going to another window lets go of it", "loudness() === 0")

  await letter("keyUp")
  await letter("keyDown")
  await expectSoon("the letter plays afresh", "loudness() > 0.05")
  await click("[aria-label='First partner']")
  await expectSoon("a picker's list opens", "!!document.querySelector('select:open')")
  await letter("keyUp")
  await expectSoon("a letter that's let go over that list doesn't stick", "loudness() === 0")
})
