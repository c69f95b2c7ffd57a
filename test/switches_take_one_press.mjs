#!/usr/bin/env node
// On a button that switches between two states, the second half of a double click would undo the first.
import { equal } from "node:assert/strict"
import { describe, test } from "node:test"
import { setTimeout as sleep } from "node:timers/promises"
import { withTab } from "./support/chromium.mjs"
import { answer, straightUp, textOf } from "./support/playing.mjs"

async function shown(tab, selector) {
  await tab.call("wait", 1500)
  return textOf(tab, selector)
}

// To the page, the presses are `gap` ms apart, however slow this machine is. The browser counts the
// second as a double click's, as it would with the system's setting at its slowest.
async function pressTwice(tab, point, { isFinger, gap }) {
  const time = Date.now()
  await tab.press(point, { isFinger, count: 1, time })
  await sleep(gap)
  await tab.press(point, { isFinger, count: 2, time: time + gap })
  await sleep(600)
}

async function switchEach(tab, isFinger) {
  // The widest of these buttons is still under the pointer there, when its words get shorter.
  const double = async label => pressTwice(tab, await tab.call("rightEndOf", label), { isFinger, gap: 150 })

  await double("Pause")
  equal(await shown(tab, ".pause"), "Play")
  await double("Play")
  equal(await shown(tab, ".pause"), "Pause")

  await answer(tab, straightUp)
  equal(await shown(tab, ".glass > svg"), "The whole sheet slides at 48 mm/s at 42°")
  await double("Lower the board and look again")
  equal(await shown(tab, ".glass > svg"), "Stripes slide behind slots B, C, F")
  await double("Raise the board")
  equal(await shown(tab, ".glass > svg"), "The whole sheet slides at 48 mm/s at 42°")

  await tab.call("click", "How it works")
  await double("Take the board away")
  equal(await shown(tab, "dialog figure button"), "Put the board back")
}

async function pauseAtEachPace(tab, isFinger) {
  for (const [gap, expected] of [[700, "Pause"], [510, "Pause"], [490, "Play"]]) {
    await pressTwice(tab, await tab.call("middleOf", "Pause"), { isFinger, gap })
    equal(`${gap} ms: ${await shown(tab, ".pause")}`, `${gap} ms: ${expected}`)
  }
}

async function pauseByKey(tab, isFinger) {
  await tab.press(await tab.call("middleOf", "Pause"), { isFinger, count: 1, time: Date.now() })
  for (const expected of ["Pause", "Play", "Pause"]) {
    await tab.pressEnter()
    equal((await tab.call("labels", ".pause"))[0], expected)
    await sleep(150)
  }
}

const checks = [
  ["a double press is one, on each switch", switchEach],
  ["presses more than half a second apart are two", pauseAtEachPace],
  ["each press of a key counts, even just after a click", pauseByKey],
]

for (const [title, check] of checks) {
  describe(title, { concurrency: 2 }, () => {
    for (const [isFinger, width, height] of [[false, 1366, 768], [true, 375, 667]]) {
      test(`with a ${isFinger ? "finger" : "mouse"}`, () => withTab({}, async tab => {
        await tab.resize(width, height)
        if (isFinger) await tab.addTouchScreen()
        await tab.visit("/?game=7")
        await check(tab, isFinger)
      }))
    }
  })
}
