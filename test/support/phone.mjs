// Opens the page on an emulated touch screen in a real Chromium, which decides what a finger scrolls.
import { visit } from "./page.mjs"

export const sideways = [[844, 390], [667, 375], [568, 320]]

export async function onPhone([width, height], instrument, use) {
  await visit(instrument, async ({ command, read, until, click }) => {
    await command("Emulation.setDeviceMetricsOverride", { width, height, deviceScaleFactor: 1, mobile: true })
    await command("Emulation.setTouchEmulationEnabled", { enabled: true, maxTouchPoints: 5 })
    await until(`innerWidth === ${width} && !document.querySelector(".forecast")?.textContent.startsWith("Working")`)

    const afterFrames = expression =>
      read(`new Promise(done => requestAnimationFrame(() => requestAnimationFrame(() => done(${expression}))))`)
    const scrollTo = top => read(`scrollTo({ top: ${top}, behavior: "instant" })`).then(() => afterFrames("scrollY"))

    // Each event is stamped a second after the last, so that the page never flies on after a swipe.
    let timestamp = Date.now() / 1000
    const touch = (type, ...points) =>
      command("Input.dispatchTouchEvent", { type, timestamp: timestamp++, touchPoints: points.map(([x, y], id) => ({ x, y, id })) })

    // Drags a finger down by `by`, and gives how far the page scrolled.
    async function swipe([x, y], by, { onLanding, beforeLifting } = {}) {
      const before = await read("scrollY")
      await touch("touchStart", [x, y])
      await onLanding?.()
      for (const part of [0.5, 1]) await touch("touchMove", [x, y + part * by])
      await beforeLifting?.()
      await touch("touchEnd")
      return await afterFrames("scrollY") - before
    }

    // Scrolls a point of the bench to the middle of the screen, and gives where it then is.
    async function bringToMiddle(x, y) {
      const onScreen = async () => {
        const box = await read("document.querySelector('#bench').getBoundingClientRect().toJSON()")
        return [box.x + x * box.width / 1000, box.y + y * box.height / 600]
      }
      await scrollTo(await read("scrollY") + (await onScreen())[1] - height / 2)
      return onScreen()
    }

    await use({ read, until, click, swipe, scrollTo, bringToMiddle })
  })
}
