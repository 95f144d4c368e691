#!/usr/bin/env node
// A page test's full storage refuses every save, but a real one takes those that need no more room.
// So this fills a real Chromium's to the last character, and then tries one that's blocked.
import { check, named, visit } from "./support/page.mjs"

// These run in the page.
function helpers() {
  window.fillStorage = () => {
    for (let size = 1 << 23; size >= 1; size >>= 1) {
      try { localStorage.setItem("filler", (localStorage.getItem("filler") ?? "") + "x".repeat(size)) } catch {}
    }
  }
  window.slider = name => [...document.querySelectorAll(".slider")].find(it => it.textContent.startsWith(name)).querySelector("input")
  window.listed = () => [...document.querySelectorAll(".put-aside")].map(it => it.textContent).reverse().join("; ")
}

function blockStorage() {
  Object.defineProperty(window, "localStorage", { get() { throw new DOMException("blocked", "SecurityError") } })
}

const question = "Your instrument can't be stored"
const lone = kind => ({ parts: [{ id: 0, kind, note: 57, ring: 20, x: 500, y: 300 }], joints: [] })

function steps({ command, read, until, mouseClick }) {
  // dialog.confirm declines by itself on a page that has had only a script's clicks.
  const press = name => mouseClick(named(name))

  return {
    press,
    async pick(name) {
      await press("Instruments")
      await press(name)
    },
    async menu() {
      await press("Instruments")
      await until("!!button('Tug of war')")
      const titles = await read("listed()")
      await press("Instruments")
      await until("!button('Tug of war')")
      return titles
    },
    async reload() {
      await read("window.isOld = true")
      await command("Page.reload")
      await until("!window.isOld && !!window.button?.('Record')")
    },
    retune: () => read(`{
      const input = slider("Fine tuning")
      input.value = 7
      for (const type of ["input", "change"]) input.dispatchEvent(new Event(type, { bubbles: true }))
    }`),
  }
}

await visit(null, async page => {
  const [{ read, until, pressKey }, { press, pick, menu, reload, retune }] = [page, steps(page)]
  await retune()
  await press("Record")
  await pressKey("h")
  await press("Stop")
  await read("fillStorage()")
  const [before, hasHers] = [await read("JSON.stringify(localStorage)"), "says('+7¢') && !button('Play').disabled"]
  await pick("Tug of war")
  await press("Keep mine")
  check("Keep mine leaves the storage as it was", await read("JSON.stringify(localStorage)") === before)
  await reload()
  check("a reload brings back her tuning and her phrase", await read(hasHers))

  await pick("Tug of war")
  await press("Open anyway")
  await until("!!button('String B')")
  check("Open anyway doesn't call hers put aside", !(await read("says('is put aside')")) && await menu() === "")
  await press("Undo")
  await reload()
  check("Undo brings hers back, and saves it again", await read(hasHers))
}, `(${helpers})()`)

await visit(null, async page => {
  const [{ read, until }, { press, pick, menu, reload }] = [page, steps(page)]
  const slides = Array.from({ length: 6000 }, (_, beat) => [beat, 100 + beat % 800, 500])
  const touch = { exciter: "bow", place: { part: 0, spot: { x: 100 } }, force: 60 }
  const phrase = { length: 6000, cues: [{ start: 0, end: 6000, touch, semitones: 0, slides }] }
  const instruments = [lone("gong"), { ...lone("string"), phrase }, lone("plate")]
  await read(`localStorage.shelf = '${JSON.stringify({ instruments })}'`)
  await read(`localStorage.instrument = '${JSON.stringify(lone("tube"))}'; fillStorage()`)
  await reload()

  await pick("Delete Put aside 2: string")
  await until("says('with a phrase of 30.0 s')")
  await press("Cancel")
  check("Cancel deletes nothing", await menu() === "Put aside 1: gong; Put aside 2: string; Put aside 3: plate")
  await pick("Delete Put aside 2: string")
  await press("Delete")
  check("Delete takes just that one", await menu() === "Put aside 1: gong; Put aside 2: plate" && await read("!!button('Tube A')"))
  await pick("Tug of war")
  await until("!!button('String B') && says('is put aside')")
  await reload()
  check("that made room for the one on the bench", await menu() === "Put aside 1: gong; Put aside 2: plate; Put aside 3: tube")
}, `(${helpers})()`)

await visit(null, async page => {
  const [{ read, until }, { press, pick, menu, retune }] = [page, steps(page)]
  await pick("Bell clarinet")
  await until("!!button('Plate C')")
  await retune()
  await pick("Tug of war")
  await until(`says("${question}")`)
  await press("Open anyway")
  await until("!!button('String B')")
  check("with the storage blocked she's asked too, unless it's a preset", !(await read("says('is put aside')")) && await menu() === "")
}, `(${helpers})(); (${blockStorage})()`)
