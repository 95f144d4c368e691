// Opens the page in a real Chromium, and keeps every sample that goes to the speakers.
import { setTimeout as sleep } from "node:timers/promises"
import { withPage } from "./chromium.mjs"

// This runs on the audio thread, where a busy page can't make it miss a block.
const tap = `registerProcessor("tap", class extends AudioWorkletProcessor {
  process([[left, right]]) {
    if (left) this.port.postMessage([...left].flatMap((sample, i) => [sample, right[i]]))
    return true
  }
})`

// This runs in the page, before the page's own script.
function spy(instrument) {
  if (instrument) localStorage.setItem("instrument", JSON.stringify(instrument))

  // `heard` has the samples for each ear in turn, from the first that isn't silence.
  window.heard = []
  const connect = AudioNode.prototype.connect
  AudioNode.prototype.connect = function (target) {
    this.context.audioWorklet.addModule("/tap.js").then(() => {
      const ear = new AudioWorkletNode(this.context, "tap")
      ear.port.onmessage = ({ data }) => {
        const first = heard.length > 0 ? 0 : data.findIndex(sample => sample !== 0)
        if (first >= 0) heard.push(...data.slice(first - first % 2))
      }
      connect.call(connect.call(this, ear), target)
      window.isListening = true
    })
    return connect.call(this, target)
  }

  const createObjectURL = URL.createObjectURL
  URL.createObjectURL = file => {
    file.arrayBuffer().then(bytes => window.saved = new Int16Array(bytes, 44))
    return createObjectURL(file)
  }

  window.button = name => [...document.querySelectorAll("button")].find(it => it.textContent === name || it.ariaLabel === name)
  window.stall = ms => { for (const end = performance.now() + ms; performance.now() < end;); }
  window.isSilent = () => [...document.querySelectorAll(".share")].every(it => it.textContent === "silent")
}

export function check(what, isTrue) {
  if (!isTrue) throw new Error(`It isn't true that ${what}.`)
  console.log(`ok: ${what}`)
}

export async function visit(instrument, use, extraScript = "") {
  await withPage(process.env.SITE, `(${spy})(${JSON.stringify(instrument)}); ${extraScript}`, async command => {
    await command("Browser.setDownloadBehavior", { behavior: "deny" })
    const read = async expression =>
      (await command("Runtime.evaluate", { expression, returnByValue: true, awaitPromise: true, userGesture: true }))?.result.value
    const until = async expression => {
      for (const end = Date.now() + 90_000; !(await read(expression)); await sleep(50)) {
        if (Date.now() > end) throw new Error(`It never happened that ${expression}.`)
      }
    }
    const click = name => read(`button("${name}").click()`)

    // The sound starts with the first Play or touch, and the tap can only be put on after that.
    async function listen(start = () => click("Play")) {
      await start()
      await until("window.isListening && heard.length > 0")
      await click("Damp")
      await until("isSilent() && heard.slice(-6400).every(sample => sample === 0)")
      await read("heard.length = 0")
    }

    await until("!!window.button?.('Record')")
    await use({ command, read, until, click, listen })
  }, { "/tap.js": tap })
}
