#!/usr/bin/env node
// A page test's browser has no audio thread and no real workers, and is never busy. So this records,
// plays and saves a phrase in a real Chromium, and keeps every sample that goes to the speakers.
import { setTimeout as sleep } from "node:timers/promises"
import { visitListening } from "./support/listening.mjs"
import { breakWorkers, check } from "./support/page.mjs"

const at = (part, x) => ({ part, spot: { x, y: 400 } })
const part = (id, kind, note, ring) => ({ id, kind, note, ring, x: 200 + 300 * (id % 3), y: id < 3 ? 140 : 400 })
const cue = (exciter, place, start, end, semitones = 0, slides = []) =>
  ({ start, end, touch: { exciter, place, force: 60 }, semitones, slides })
const wander = (start, end) =>
  Array.from({ length: end - start }, (_, i) => [start + i, 150 + Math.round(100 * Math.sin(i / 20)), 400])

const trio = {
  parts: [part(0, "string", 45, 10), part(1, "gong", 45, 10), part(2, "tube", 57, 2)],
  joints: [{ from: at(0, 850), to: at(1, 40), stiffness: 8 }],
}

await visitListening(trio, async ({ read, click, pressKey }) => {
  await click("Record")
  const first = Date.now() / 1000
  await sleep(500)
  for (const delay of [0, 0.135, 0.42]) {
    // A press on the bench takes the focus away like this.
    await read("document.activeElement.blur(); stall(100)")
    await sleep(200)
    await pressKey("h", { timestamp: first + delay })
  }

  await click("Stop")
  const starts = await read("JSON.parse(localStorage.instrument).phrase.cues.map(cue => 5 * cue.start).join()")
  check(`blows that are handled late are recorded when they were played: ${starts} ms`, starts === "0,135,420")
})

const cues = [
  cue("mallet", at(0, 120), 0, 1, 3),
  cue("bow", at(0, 120), 31, 250, -2, wander(40, 240)),
  cue("breath", at(2, 0), 77, 301),
  cue("mallet", at(1, 300), 153, 154, 12),
]

await visitListening({ ...trio, phrase: { length: 301, cues } }, async ({ read, until, click, listen }) => {
  await listen()
  await read("window.busy = setInterval(() => stall(150 * Math.random()), 100)")
  await click("Play")
  await click("Save sound")
  await until("window.saved && heard.length > saved.length + 6400")
  const worst = await read("heard.reduce((most, it, i) => Math.max(most, Math.abs(32767 * it - (saved[i] ?? 0))), 0)")
  check(`on a busy page, Play gives the saved samples to within ${worst.toFixed(3)} of a step`, worst <= 0.5)
})

// This tube is silent again before each blow, so every pass has the very same samples.
await visitListening({ ...trio, phrase: { length: 101, cues: [cue("mallet", at(2, 0), 0, 1)] } }, async ({ read, until, click, listen }) => {
  await listen()
  await read("window.busy = setInterval(() => stall(150 * Math.random()), 100)")
  await click("Loop")
  await click("Play")
  await until("heard.length > 10 * 32_320")
  check("ten passes of a loop have no gap or drift", await read("heard.every((it, i) => it === heard[i % 32_320])"))
})

// Six parts and eight joints that ring their longest, under 300 blows and two bows that never rest.
const largest = {
  parts: [0, 1, 2, 3, 4, 5].map(id => part(id, id % 2 ? "gong" : "string", 36 + id, 120)),
  joints: Array.from({ length: 8 }, (_, i) => ({ from: at(i % 6, 200 + 70 * i), to: at((i + 1) % 6, 200), stiffness: 6 })),
  phrase: {
    length: 6000,
    cues: [
      ...[0, 1].map(id => cue("bow", at(id, 120), 0, 6000, 0, wander(0, 6000))),
      ...Array.from({ length: 300 }, (_, i) => cue("mallet", at(i % 6, 300), 20 * i, 20 * i + 1, i % 12)),
    ],
  },
}

// Gives how long the file took, the page's longest pause meanwhile, and how much sound was heard.
async function saveAndWatch() {
  const heardBefore = heard.length
  let isShown = false
  button("Save sound").click()
  const times = await timeUntil(() => {
    isShown ||= button("Save sound").ariaBusy === "true"
    return window.saved
  })
  return { ...times, sounded: Math.round((heard.length - heardBefore) / 64), isShown, seconds: saved.length / 64_000 }
}

await visitListening(largest, async ({ read, click, listen }) => {
  await listen()
  await click("Loop")
  await click("Play")
  const { took, sounded, isShown, pause, seconds } = await read(`(${saveAndWatch})()`)
  check(`the largest phrase is saved: ${seconds} s of sound took ${took} ms`, seconds > 30 && isShown)
  check(`the page goes on meanwhile: it paused for at most ${pause} ms`, pause < took / 4)
  check(`so does the loop, for ${sounded} ms`, sounded > took / 2)
})

await visitListening({ ...trio, phrase: { length: 301, cues } }, async ({ read, until, click }) => {
  await click("Save sound")
  await until(`says("so it wasn't saved")`)
  check("with no worker, she's told that nothing was saved", await read("!window.saved && button('Save sound').ariaBusy !== 'true'"))
}, breakWorkers)
