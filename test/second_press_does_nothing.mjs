#!/usr/bin/env node
// Plays a whole game with every press doubled. A page test can't look between the halves of a double
// click, or send a double tap.
import { equal, notEqual } from "node:assert/strict"
import { describe, test } from "node:test"
import { setTimeout as sleep } from "node:timers/promises"
import { withTab } from "./support/chromium.mjs"

const screens = [[320, 550], [568, 320], [844, 390], [1366, 650]]

async function state(tab) {
  await tab.call("wait", 1)
  const shown = await tab.call("labels", ".game-name, .eyebrow, h2, .reading, .slot.open, .score, .sill button")
  return [...shown, await tab.call("selection")].join(" | ")
}

async function playDoubled(tab, isFinger) {
  // To the page, the presses are a quarter of a second apart, however slow this machine is. A
  // finger doesn't come down in quite the same place twice.
  async function pressTwice(name, { x, y }) {
    const before = await state(tab), time = Date.now()
    await tab.call("holdTimers", true)
    await tab.press({ x, y }, { isFinger, count: 1, time })
    await sleep(250)
    const once = await state(tab)
    notEqual(once, before, `${name} did nothing`)
    await tab.press({ x, y: isFinger ? y - 10 : y }, { isFinger, count: 2, time: time + 250 })
    equal(`${name}: ${await state(tab)}`, `${name}: ${once}`)
    await tab.call("holdTimers", false)
    await sleep(550)  // So that the next press isn't taken for a third.
  }

  const double = async label => pressTwice(label, await tab.call("middleOf", label))

  await tab.visit("/?game=7")
  await double("How it works")
  await double("Back to the window")
  await tab.call("click", "How it works")
  await pressTwice("outside the help", await tab.call("besideHelp"))
  for (const next of [...Array(4).fill("Next window"), "See your bill"]) {
    await tab.call("pressOnDial", "ArrowUp", 8)
    await double("Lift the board")
    await double(next)
  }
  await double("Play another game")

  // One of these two isn't today's.
  await tab.visit("/?game=1")
  if ((await tab.call("labels", ".today")).length === 0) await tab.visit("/?game=2")
  await double("Play today's game")
}

describe("the second of two quick presses does nothing to what the first brought", { concurrency: 4 }, () => {
  for (const [width, height] of screens) {
    for (const isFinger of [false, true]) {
      test(`with a ${isFinger ? "finger" : "mouse"} at ${width} by ${height}`, () => withTab({}, async tab => {
        await tab.resize(width, height)
        await playDoubled(tab, isFinger)
      }))
    }
  }
})
