#!/usr/bin/env node
// A page test's browser has no audio thread, so it can't hear a solo. This solos the parts of the
// first bench in a real Chromium, and looks at every sample that goes to the speakers.
import { visitListening } from "./support/listening.mjs"
import { check } from "./support/page.mjs"

await visitListening(null, async ({ read, until, click, keyDown, keyUp, pressKey, damp, listen }) => {
  const shift = 8
  const shortcut = () => pressKey("O", { modifiers: shift })

  async function solo(name) {
    for (const button of [name, "Solo", "String A"]) await click(button)
  }

  async function hearMore(seconds) {
    await until(`heard.length > ${await read("heard.length") + 64_000 * seconds}`)
  }

  async function checkBlow(what, left, right) {
    await pressKey("h")
    await hearMore(1.5)
    const peaks = await read("[0, 1].map(ear => heard.reduce((most, it, i) => i % 2 === ear ? Math.max(most, Math.abs(it)) : most, 0))")
    check(`${what} peaks at ${peaks.map(it => it.toFixed(3))}`, Math.abs(peaks[0] - left) < 0.01 && Math.abs(peaks[1] - right) < 0.01)
    await damp()
  }

  await listen(() => pressKey("h"))
  await solo("Gong B")
  await checkBlow("the gong alone", 0.06, 0.11)
  await solo("String A")
  await checkBlow("the string alone", 0.42, 0.26)
  await click("Hear all")
  await checkBlow("the whole instrument", 0.43, 0.30)

  // From silence, a bow always gives the same samples.
  async function bow(meanwhile) {
    await keyDown("h")
    await meanwhile()
    const samples = await read("heard")
    await keyUp("h")
    await damp()
    return samples
  }

  await click("Bow")
  const switched = await bow(async () => {
    for (const step of [shortcut, shortcut]) {
      await hearMore(0.4)
      await step()
    }
    await hearMore(0.4)
  })
  const asLong = () => until(`heard.length >= ${switched.length}`)
  const whole = await bow(asLong)
  await shortcut()
  const alone = await bow(asLong)
  await shortcut()

  // Each fade is a stretch of samples that belong to neither sound.
  const out = switched.findIndex((it, i) => it !== whole[i])
  const back = switched.findLastIndex((it, i) => it !== whole[i]) + 1
  check(`the gong goes after ${out >> 6} ms, and is back as if it had been heard all along at ${back >> 6} ms`, 0 < out && back < switched.length - 6400)
  check("apart from two fades of 10 ms, just the string is heard meanwhile", back - out > 6400 && switched.slice(out + 640, back - 640).every((it, i) => it === alone[out + 640 + i]))
  const steepest = samples => samples.slice(2, switched.length).reduce((most, it, i) => Math.max(most, Math.abs(it - samples[i])), 0)
  const isGradual = (start, from) => switched.slice(start, start + 20).every((it, i) => Math.abs(it - from[start + i]) < 0.001)
  check("neither fade clicks", isGradual(out, whole) && isGradual(back - 20, whole) && isGradual(back - 640, alone) && steepest(switched) <= 1.01 * Math.max(steepest(whole), steepest(alone)))

  await click("Mallet")
  await click("Record")
  await pressKey("h")
  await click("Stop")
  await solo("Gong B")
  await damp()
  await click("Play")
  await click("Save sound")
  await until("window.saved && heard.length > 64_000")
  const worst = await read("heard.reduce((most, it, i) => Math.max(most, Math.abs(32767 * it - (saved[i] ?? 0))), 0)")
  check(`during a solo, Play gives the saved samples to within ${worst.toFixed(3)} of a step`, worst <= 0.5)

  // Unmuting starts a new synth.
  await damp()
  await read("window.isListening = false")
  for (const _ of ["on", "off"]) await click("Mute")
  await until("window.isListening")
  await checkBlow("after Mute, the gong alone still", 0.06, 0.11)

  await click("Gong B")
  await click("Remove")
  await pressKey("h")
  await hearMore(0.5)
  check("once the gong is removed, the string is heard again", await read("heard.some(sample => Math.abs(sample) > 0.3)"))
})
