#!/usr/bin/env node
// A page test's finger never scrolls. So this swipes the built page on a phone that's held sideways.
import { check } from "./support/page.mjs"
import { onPhone, sideways } from "./support/phone.mjs"

const canUndo = "!button('Undo').disabled"

for (const [width, height] of sideways) {
  await onPhone([width, height], null, async ({ read, until, click, swipe, bringToMiddle }) => {
    const screen = `at ${width} × ${height}`

    // Like her, this tries somewhere else if a swipe lands on a part or a key.
    async function swipeTo(name, by) {
      const isInView = `(box => box.top >= 0 && box.bottom <= innerHeight)(button("${name}").getBoundingClientRect())`
      for (let tries = 0; tries < 60 && !(await read(isInView)); tries++) {
        await swipe([width * [0.55, 0.3][tries % 2], height * [0.5, 0.3, 0.7][tries % 3]], by)
      }
      check(`${screen}, swipes reach ${name}`, await read(isInView))
    }

    await bringToMiddle(500, 300)
    await swipeTo("Join them there", -100)
    await swipeTo("Damp", 100)

    await click("Bow")
    await click("Mute")
    for (const by of [-40, 40]) {
      await click("Damp")
      await until("isSilent()")
      const moved = await swipe(await bringToMiddle(810, 270), by, { beforeLifting: () => until("!isSilent()") })
      check(`${screen}, a bow that's dragged ${by} px on Gong B sounds, and the page stays put`, moved === 0)
    }

    const dragged = async (from, by) => await swipe(await bringToMiddle(...from), by) === 0
    check(`${screen}, a finger drags a pin`, await dragged([669, 252], -40) && await read(canUndo))
    await click("Undo")
    check(`${screen}, a finger drags a tag`, await dragged([280, 185], 40) && await read(canUndo))
    await click("Undo")
    await click("Spring")
    check(`${screen}, a finger pulls a spring`, await dragged([290, 140], width * 0.29) && await read(canUndo))
  })
}
