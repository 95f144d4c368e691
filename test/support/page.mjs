// What every script needs: opening the built page in a real Chromium, reading it, waiting for it,
// and using its mouse and keys.
import { setTimeout as sleep } from "node:timers/promises"
import { withPage } from "./chromium.mjs"

// This runs in the page, before the page's own script.
function prepare(instrument) {
  if (instrument) localStorage.setItem("instrument", JSON.stringify(instrument))

  window.button = name => [...document.querySelectorAll("button")].find(it => it.textContent === name || it.ariaLabel === name)
  window.says = text => document.body.textContent.includes(text)
  window.isSilent = () => [...document.querySelectorAll(".share")].every(it => it.textContent === "silent")

  // Gives how long it took for `isDone` to be true, and the page's longest pause meanwhile, in ms.
  window.timeUntil = async isDone => {
    const began = performance.now()
    let pause = 0
    do {
      const before = performance.now()
      await new Promise(resolve => setTimeout(resolve, 10))
      pause = Math.max(pause, performance.now() - before)
    } while (!isDone())
    return { took: Math.round(performance.now() - began), pause: Math.round(pause) }
  }
}

// A script for `visit`, after which no worker can be loaded.
export const breakWorkers = "window.Worker = class extends Worker { constructor() { super('/missing.js') } }"

// These give an element, as an expression for the page.
export const named = name => `button(${JSON.stringify(name)})`
export const matching = selector => `document.querySelector(${JSON.stringify(selector)})`

export function check(what, isTrue) {
  if (!isTrue) throw new Error(`It isn't true that ${what}.`)
  console.log(`ok: ${what}`)
}

function toolsFor(command) {
  const evaluate = async (expression, userGesture) =>
    (await command("Runtime.evaluate", { expression, returnByValue: true, awaitPromise: true, userGesture }))?.result.value

  // Reading is no gesture, so it doesn't give the page permission to make a sound.
  const read = expression => evaluate(expression, false)

  async function until(expression, { what = expression, seconds = 90 } = {}) {
    for (const end = Date.now() + 1000 * seconds; !(await read(expression)); await sleep(50)) {
      if (Date.now() > end) throw new Error(`It never happened that ${what}.`)
    }
  }

  // This is a script's click, which works wherever the button is, and leaves the focus alone.
  const click = name => evaluate(`${named(name)}.click()`, true)

  // Sends the real mouse's events to one point, given as fractions of the element's width and height.
  async function mouse(types, element, across = 0.5, down = 0.5) {
    await until(`${element}?.getBoundingClientRect().width > 0`)
    const box = await read(`${element}.getBoundingClientRect().toJSON()`)
    const [x, y] = [box.x + across * box.width, box.y + down * box.height]
    for (const type of types) await command("Input.dispatchMouseEvent", { type, x, y, button: "left", clickCount: 1 })
  }

  // `details` has any more of the event's fields, such as its modifiers or its timestamp.
  async function key(types, letter, details = {}) {
    for (const type of types) {
      await command("Input.dispatchKeyEvent", { type, key: letter, code: `Key${letter.toUpperCase()}`, ...details })
    }
  }

  return {
    command,
    read,
    until,
    click,
    mouseDown: (...where) => mouse(["mousePressed"], ...where),
    mouseUp: (...where) => mouse(["mouseReleased"], ...where),
    mouseClick: (...where) => mouse(["mousePressed", "mouseReleased"], ...where),
    keyDown: (...which) => key(["keyDown"], ...which),
    keyUp: (...which) => key(["keyUp"], ...which),
    pressKey: (...which) => key(["keyDown", "keyUp"], ...which),
  }
}

// Opens the page with `instrument` saved, or on the first bench if that's null, and gives `use` the
// tools above. `extraScript` runs before the page's own, and `extraFiles` are served beside it.
export async function visit(instrument, use, extraScript = "", extraFiles = {}) {
  await withPage(process.env.SITE, `(${prepare})(${JSON.stringify(instrument)}); ${extraScript}`, async command => {
    const page = toolsFor(command)
    await page.until("!!window.button?.('Record')")
    await use(page)
  }, extraFiles)
}
