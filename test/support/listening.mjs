// Opens the page in a real Chromium, and keeps every sample that goes to the speakers.
import { visit } from "./page.mjs"

// This runs on the audio thread, where a busy page can't make it miss a block.
const tap = `registerProcessor("tap", class extends AudioWorkletProcessor {
  process([[left, right]]) {
    if (left) this.port.postMessage([...left].flatMap((sample, i) => [sample, right[i]]))
    return true
  }
})`

// This runs in the page, before the page's own script.
function spy() {
  // `heard` has the samples for each ear in turn, from the first that isn't silence.
  window.heard = []
  const connect = AudioNode.prototype.connect
  AudioNode.prototype.connect = function (target) {
    this.context.audioWorklet.addModule("/tap.js").then(() => {
      const ear = new AudioWorkletNode(this.context, "tap")
      ear.port.onmessage = ({ data }) => {
        const first = heard.length > 0 ? 0 : data.findIndex(sample => sample !== 0)
        if (first >= 0) heard.push(...data.slice(first - first % 2))
      }
      connect.call(connect.call(this, ear), target)
      window.isListening = true
    })
    return connect.call(this, target)
  }

  const createObjectURL = URL.createObjectURL
  URL.createObjectURL = file => {
    file.arrayBuffer().then(bytes => window.saved = new Int16Array(bytes, 44))
    return createObjectURL(file)
  }

  window.stall = ms => { for (const end = performance.now() + ms; performance.now() < end;); }
}

// This is `visit`, with two more tools.
export async function visitListening(instrument, use, extraScript = "") {
  await visit(instrument, async page => {
    const { command, read, until, click } = page
    await command("Browser.setDownloadBehavior", { behavior: "deny" })

    // Damps the instrument, waits for silence, and forgets what was heard.
    async function damp() {
      await click("Damp")
      await until("isSilent() && heard.slice(-6400).every(sample => sample === 0)")
      await read("heard.length = 0")
    }

    // The sound starts with the first Play or touch, and the tap can only be put on after that.
    async function listen(start = () => click("Play")) {
      await start()
      await until("window.isListening && heard.length > 0")
      await damp()
    }

    await use({ ...page, damp, listen })
  }, `(${spy})(); ${extraScript}`, { "/tap.js": tap })
}
