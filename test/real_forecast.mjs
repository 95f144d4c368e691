#!/usr/bin/env node
// A page test's browser has no real workers. So this has the built page work out its slowest figure
// in a real Chromium, while it sounds, and then again where no worker can be loaded.
import { setTimeout as sleep } from "node:timers/promises"
import { breakWorkers, check, visit } from "./support/page.mjs"

// Six parts and eight joints. At the tubes' last resonance no stiffness is enough, so all are tried.
function largest() {
  const tube = (id, cents) => ({ id, kind: "tube", note: 59, cents, ring: 120, x: 250 + 500 * id, y: 60 })
  const gong = id => ({ id, kind: "gong", note: 40 + id, ring: 120, x: 240 * id - 340, y: 350 })
  const at = (part, x) => ({ part, spot: { x, y: 500 } })
  const joints = [{ from: at(0, 0), to: at(1, 0), stiffness: 6 }]
  for (let i = 0; i < 7; i++) joints.push({ from: at(i % 2, 300 + 70 * i), to: at(2 + i % 4, 200), stiffness: 6 })
  const parts = [tube(0, 45), tube(1, 30), ...[2, 3, 4, 5].map(gong)]
  return { parts, joints }
}

// Gives the advice once it has come, how long that took, and the page's longest pause meanwhile.
async function chooseLastResonance() {
  const text = () => document.querySelector(".forecast").textContent
  document.querySelector(".shared tbody tr:last-child input").click()
  const times = await timeUntil(() => !text().startsWith("Working"))
  return { text: text(), ...times }
}

const hasForecast = "/pass(es)? (under )?\\d|couldn't/.test(document.querySelector('.forecast')?.textContent)"

await visit(largest(), async ({ read, until, pressKey }) => {
  await until(hasForecast)
  await pressKey("d")
  await sleep(500)
  const { text, took, pause } = await read(`(${chooseLastResonance})()`)
  check(`the figure comes: ${text}`, text === "Joint 1 passes under 1%. Little will pass, because they're out of tune.")
  check(`the page goes on meanwhile: it took ${took} ms, and paused for at most ${pause}`, pause < took / 2)
})

await visit(null, async ({ read, until }) => {
  await until(hasForecast)
  const text = await read("document.querySelector('.forecast').textContent")
  check("with no worker, she's warned that there's no figure", text.endsWith("it may be little."))
  check("she may still join them", await read("!document.querySelector('.resonances .primary').disabled"))
}, breakWorkers)
