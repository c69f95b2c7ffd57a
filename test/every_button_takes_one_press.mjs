#!/usr/bin/env node
// Finds the buttons on each screen, so that one which is added later is doubled too.
import { ok } from "node:assert/strict"
import { describe, test } from "node:test"
import { withTab } from "./support/chromium.mjs"
import { doubledPresses } from "./support/doubled_presses.mjs"

// A press may change a game for good, so each button gets a game of its own.
let latestGame = 5000

async function aiming(tab) {
  await tab.visit(`/?game=${++latestGame}`)
  await tab.call("pressOnDial", "ArrowUp", 8)
  const [first, second] = await tab.call("labels", ".study")
  for (const label of [first, "Chalk it", second, "Chalk it", first]) await tab.call("click", label)
  await tab.call("pressOnDial", "ArrowLeft", 8)
}

// Picking a step stops the replay.
async function diagram(tab) {
  await aiming(tab)
  await tab.call("click", "Lift the board")
  await tab.call("click", (await tab.call("labels", ".step")).at(-1))
  await tab.call("middleOf", "Next window")
}

async function help(tab) {
  await tab.visit("/?game=7")
  await tab.call("click", "How it works")
}

async function bill(tab) {
  await tab.visit("/?game=7")
  await tab.call("finishGame")
}

async function notice(tab) {
  await bill(tab)
  await tab.call("refuseClipboard")
  await tab.call("click", "Copy result")
}

// The step that's already picked does nothing when it's pressed.
const screens = [
  [aiming, "button:enabled:not(.undo)"],
  [diagram, "main button:not(.step[aria-pressed=true])"],
  [help, "dialog button"],
  [bill, "main button"],
  [notice, ".toast button"],
]

async function doubleEach(tab, isFinger, show, selector) {
  const { double } = doubledPresses(tab, isFinger)
  for (let at = 0; ; at++) {
    await show(tab)
    const labels = await tab.call("labels", selector)
    ok(at < labels.length)
    await double(labels[at])
    if (at === labels.length - 1) return
  }
}

describe("a double click or tap is one press, on every button but Undo", { concurrency: 4 }, () => {
  for (const [show, selector] of screens) {
    for (const [isFinger, width, height] of [[false, 1366, 768], [true, 375, 667]]) {
      test(`${show.name}, with a ${isFinger ? "finger" : "mouse"}`, () => withTab({}, async tab => {
        await tab.resize(width, height)
        if (isFinger) await tab.addTouchScreen()
        await doubleEach(tab, isFinger, show, selector)
      }))
    }
  }
})
