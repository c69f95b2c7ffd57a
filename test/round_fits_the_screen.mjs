#!/usr/bin/env node
// Measures each window on many screens. A page test takes too long over each, and can't tell what
// size an <svg> draws its type at.
import { deepEqual, ok } from "node:assert/strict"
import { describe, test } from "node:test"
import { withTab } from "./support/chromium.mjs"
import {
  answer, buyAll, chalkAll, goOn, liftBoard, moveArrow, showLastStep, straightUp, study, visitOtherThanToday,
} from "./support/playing.mjs"
import { screens } from "./support/screens.mjs"

async function faultsOf(tab, { inSight, leastWidths }) {
  const faults = []
  for (const selector of inSight) {
    if (!await tab.call("isInSight", selector)) faults.push(`${selector} is out of sight`)
  }
  for (const [selector, least] of Object.entries(leastWidths)) {
    const width = await tab.call("widthOf", selector)
    if (width < least) faults.push(`${selector} is ${width} wide`)
  }
  const type = await tab.call("smallestType", "figure svg text")
  if (type < 10) faults.push(`the type is ${type} high`)
  return faults
}

const aiming = {
  inSight: [".glass", "#dial", "#dial text", ".score", ".studying", ".tools button", ".undo", ".paper .primary", ".today"],
  leastWidths: { ".glass": 200, ".disc": 140 },
}

// The score is at its widest, since every slot is bought and the arrows are poor.
async function playTo(tab, window) {
  await visitOtherThanToday(tab, 7)
  for (let at = 1; ; at++) {
    await buyAll(tab)
    if (at === window) return
    await answer(tab, [-100, 0])
    await goOn(tab)
  }
}

// The studied speed is at its longest, since the arrow is turned to send the stripes backward.
async function chalkAllNine(tab) {
  await chalkAll(tab)
  await study(tab, "C")
  if (!await isBackward(tab)) await moveArrow(tab, [200, 0])
  ok(await isBackward(tab) && (await tab.call("labels", ".chalk-letter")).length === 9)
}

const isBackward = async tab => /backward at \d\d/.test(await tab.call("labels", ".studying"))

async function measureWindow(tab, window) {
  const faults = []
  async function onEach(some, moment, look) {
    for (const [width, height] of some) {
      await tab.resize(width, height)
      faults.push(...(await look()).map(fault => `${moment}, ${width} by ${height}: ${fault}`))
    }
  }

  // Each window has every screen before the arrow, and a different fifth of them after that.
  const share = screens.filter((_, i) => i % 5 === window - 1)
  await playTo(tab, window)
  await onEach(screens, "with no arrow", () => faultsOf(tab, aiming))
  await moveArrow(tab, [-100, 0])
  await onEach(share, "with an arrow", () => faultsOf(tab, aiming))
  await chalkAllNine(tab)
  await onEach(share, "studying, with nine lines", () => faultsOf(tab, aiming))

  await liftBoard(tab)
  await showLastStep(tab)
  await onEach(share, "raising the board again", async () => {
    await tab.call("click", "Lower the board and look again")
    await tab.call("scrollToEnd")
    await tab.call("click", "Raise the board")
    return faultsOf(tab, { inSight: [".glass"], leastWidths: { ".glass": 200 } })
  })
  deepEqual(faults, [])
}

describe("a round fits any screen from 320 by 550, or from 568 by 320", { concurrency: 3 }, () => {
  for (const window of [1, 2, 3, 4, 5]) {
    test(`in window ${window}, with a touch screen's larger buttons`, () => withTab({}, async tab => {
      await tab.addTouchScreen()
      await measureWindow(tab, window)
    }))
  }
  test("with a mouse", () => withTab({}, tab => measureWindow(tab, 3)))
})

test("the board is in sight when a reload lifts it again", () => withTab({}, async tab => {
  await tab.resize(568, 320)
  await tab.visit("/?game=7")
  await answer(tab, straightUp)
  await tab.call("scrollToEnd")
  ok(!await tab.call("isInSight", ".glass"))
  await tab.reload()
  await tab.call("wait", 250)
  ok(await tab.call("isInSight", ".glass"))
}))
