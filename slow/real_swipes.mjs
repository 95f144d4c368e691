#!/usr/bin/env node
// Swipes at points all over the page, on phones that are held sideways, to find anything that traps her.
// It takes a few minutes, so the gate leaves it out: stet build && SITE=site/tmp/site slow/real_swipes.mjs
import { check } from "../test/support/page.mjs"
import { onPhone, sideways } from "../test/support/phone.mjs"

// Six plates cover the most that parts can, and these leave no gap between them.
const crowded = {
  parts: [0, 1, 2, 3, 4, 5].map(id => ({ id, kind: "plate", note: 64, ring: 60, x: 216 + 284 * (id % 3), y: id < 3 ? 170 : 400 })),
  joints: [],
}

const [columns, rowsPerScreen] = [13, 5]

// This runs in the page. The browser may move a touch onto a button that it only just misses.
function whatIsTouched(touched, x, y) {
  if (touched.closest(".tag, .keys, .over-part, .over-pin")) return "something to play"
  if (!touched.closest(".bench")) return "other"

  // The last pixel round a part does neither.
  const beside = [[2, 0], [-2, 0], [0, 2], [0, -2]].map(([right, down]) => document.elementFromPoint(x + right, y + down))
  return touched.matches(".reach") && beside.some(other => other !== touched) ? "edge" : "bare bench"
}

async function survey([width, height], instrument) {
  await onPhone([width, height], instrument, async ({ read, swipe, scrollTo }) => {
    await read("addEventListener('pointerdown', event => window.lastPressed = event.target, true)")
    const pageHeight = await read("document.documentElement.scrollHeight")
    const [scrolling, wrong] = [[], []]
    for (let top = height / rowsPerScreen / 2; top < pageHeight; top += height / rowsPerScreen) {
      let count = 0
      for (let column = 0; column < columns; column++) {
        const scrolled = await scrollTo(top - height / 2)
        const point = [width * (column + 0.5) / columns, top - scrolled]
        let touched
        const look = async () => touched = await read(`(${whatIsTouched})(lastPressed, ${point})`)
        const hasMoved = await swipe(point, scrolled > 0 ? 40 : -40, { onLanding: look }) !== 0
        if (touched === (hasMoved ? "something to play" : "bare bench")) wrong.push(`${touched} at ${point[0]}, ${top}`)
        if (hasMoved) count++

        // The swipe may have moved a part or a pin.
        await read("button('Undo').click()")
      }
      scrolling.push(count)
    }

    const screens = scrolling.slice(rowsPerScreen - 1).map((_, first) => scrolling.slice(first, first + rowsPerScreen))
    const least = Math.min(...screens.map(rows => rows.reduce((a, b) => a + b))) / (columns * rowsPerScreen)
    const screen = `at ${width} × ${height} with the ${instrument ? "crowded" : "first"} bench`
    check(`${screen}, a fifth of any screenful scrolls: the least is ${Math.round(100 * least)}%`, least >= 0.2)
    check(`${screen}, a finger on the bench either plays or scrolls: ${wrong.join("; ") || "all do"}`, wrong.length === 0)
  })
}

await Promise.all([null, crowded].map(async instrument => {
  for (const size of sideways) await survey(size, instrument)
}))
