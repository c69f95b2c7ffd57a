#!/usr/bin/env node
// Finds where a double press ends: which presses that come close together count as two.
import { deepEqual, equal } from "node:assert/strict"
import { describe } from "node:test"
import { setTimeout as sleep } from "node:timers/promises"
import { byMouseAndFinger, laptop, phone, pressTwice, testOn, waitOutDoublePress } from "./support/double_presses.mjs"
import { chalk, moveArrow, textOf } from "./support/playing.mjs"

async function shown(tab, selector) {
  await tab.call("wait", 1)
  return textOf(tab, selector)
}

async function pauseAtEachPace(tab, isFinger) {
  await tab.visit("/?game=7")
  for (const [gap, expected] of [[700, "Pause"], [510, "Pause"], [490, "Play"]]) {
    await pressTwice(tab, await tab.call("middleOf", "Pause"), { isFinger, gap })
    await waitOutDoublePress()
    equal(`${gap} ms: ${await shown(tab, ".pause")}`, `${gap} ms: ${expected}`)
  }
}

async function pauseByKey(tab, isFinger) {
  await tab.visit("/?game=7")
  await tab.press(await tab.call("middleOf", "Pause"), { isFinger, count: 1, time: Date.now() })
  for (const expected of ["Pause", "Play", "Pause"]) {
    await tab.pressEnter()
    equal(await textOf(tab, ".pause"), expected)
    await sleep(150)
  }
}

// Makes single presses that are `gap` ms apart, and gives what a selector shows after each.
async function pressInTurn(tab, labels, { isFinger, gap }, selector) {
  const start = Date.now(), sights = []
  for (const [at, label] of labels.entries()) {
    const point = await tab.call("middleOf", label), time = start + at * gap
    await sleep(Math.max(time - Date.now(), 0))
    await tab.press(point, { isFinger, count: 1, time })
    sights.push(await shown(tab, selector))
  }
  return sights
}

async function pauseByTwoSingleClicks(tab, isFinger) {
  await tab.visit("/?game=7")
  deepEqual(await pressInTurn(tab, ["Pause", "Play"], { isFinger, gap: 150 }, ".pause"), ["Play", "Pause"])
}

async function pauseByFourTaps(tab, isFinger) {
  await tab.visit("/?game=7")
  deepEqual(await pressInTurn(tab, ["Pause", "Play", "Play", "Play"], { isFinger, gap: 300 }, ".pause"),
    ["Play", "Play", "Play", "Play"])
}

async function pressDifferentButtons(tab, isFinger) {
  const quickly = (labels, selector) => pressInTurn(tab, labels, { isFinger, gap: 150 }, selector)

  await tab.visit("/?game=7")
  await moveArrow(tab, [20, -40])
  deepEqual(await quickly(["Study slot C", "Chalk it"], ".chalk-letter"), ["", "C"])
  await sleep(1000)
  deepEqual(await quickly(["Open slot A for 1 point", "Open slot D for 1 point"], ".score, .slot.open"),
    ["Score −1 | A | B | C | F", "Score −2 | A | B | C | D | F"])
}

// Undo is pressed just after "Chalk it", as someone would who saw their slip at once.
async function undoQuickly(tab, isFinger) {
  const parts = ".chalk-letter, .reading, .sill button:enabled"

  await tab.visit("/?game=7")
  for (const letter of ["C", "B"]) {
    await moveArrow(tab, [30, 0])
    await chalk(tab, letter)
  }

  const undo = await tab.call("middleOf", "Undo"), start = Date.now()
  const press = count => tab.press(undo, { isFinger, count, time: start + 100 * count })
  for (const count of [1, 2]) await press(count)
  equal(await shown(tab, parts), "Pause | Undo | C | Your arrow: 30 mm/s at 90°")

  // The last of these is one too many, and does nothing.
  for (const count of [3, 4, 5]) await press(count)
  equal(await shown(tab, parts), "Pause | No arrow yet")
}

describe("presses that come close together", { concurrency: 2 }, () => {
  testOn([laptop, phone], "are two if they begin more than half a second apart", pauseAtEachPace)
  testOn([phone], "are one for as long as each follows the last within half a second", pauseByFourTaps)
  testOn([laptop], "are two if the browser counts two single clicks", pauseByTwoSingleClicks)
  testOn([laptop, phone], "all count from a key, even just after a click", pauseByKey)
  testOn([phone], "all count on different buttons", pressDifferentButtons)
  testOn(byMouseAndFinger([[320, 550]]), "each take back one step on Undo", undoQuickly)
})
