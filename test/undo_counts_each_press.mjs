#!/usr/bin/env node
// Undo is the one button whose second quick press counts. It's pressed here just after "Chalk it",
// as someone would who saw their slip at once.
import { deepEqual } from "node:assert/strict"
import { describe, test } from "node:test"
import { withTab } from "./support/chromium.mjs"
import { chalk, moveArrow } from "./support/playing.mjs"

async function shown(tab) {
  await tab.call("wait", 1)
  return tab.call("labels", ".chalk-letter, .reading, .sill button:enabled")
}

async function undoQuickly(tab, isFinger) {
  await tab.visit("/?game=7")
  for (const letter of ["C", "B"]) {
    await moveArrow(tab, [30, 0])
    await chalk(tab, letter)
  }

  const undo = await tab.call("middleOf", "Undo"), start = Date.now()
  const press = count => tab.press(undo, { isFinger, count, time: start + 100 * count })
  for (const count of [1, 2]) await press(count)
  deepEqual(await shown(tab), ["Pause", "Undo", "C", "Your arrow: 30 mm/s at 90°"])

  // The last of these is one too many, and does nothing.
  for (const count of [3, 4, 5]) await press(count)
  deepEqual(await shown(tab), ["Pause", "No arrow yet"])
}

describe("each of several quick presses on Undo takes back one step", { concurrency: 2 }, () => {
  for (const isFinger of [false, true]) {
    test(`with a ${isFinger ? "finger" : "mouse"}`, () => withTab({}, async tab => {
      await tab.resize(320, 550)
      await undoQuickly(tab, isFinger)
    }))
  }
})
