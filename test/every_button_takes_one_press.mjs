#!/usr/bin/env node
// Finds the buttons on each screen, so that one which is added later is doubled too.
import { ok } from "node:assert/strict"
import { describe, test } from "node:test"
import { withTab } from "./support/chromium.mjs"
import { doubledPresses } from "./support/doubled_presses.mjs"
import {
  chalk, finishGame, liftBoard, moveArrow, openSlots, showLastStep, straightUp, study,
} from "./support/playing.mjs"

// A press may change a game for good, so each button gets a game of its own.
let latestGame = 5000

async function aiming(tab) {
  await tab.visit(`/?game=${++latestGame}`)
  await moveArrow(tab, straightUp)
  const [first, second] = await openSlots(tab)
  for (const letter of [first, second]) await chalk(tab, letter)
  await study(tab, first)
  await moveArrow(tab, [-40, 0])
}

async function diagram(tab) {
  await aiming(tab)
  await liftBoard(tab)
  await showLastStep(tab)
  await tab.call("middleOf", "Next window")
}

async function help(tab) {
  await tab.visit("/?game=7")
  await tab.call("click", "How it works")
}

async function bill(tab) {
  await tab.visit("/?game=7")
  await finishGame(tab)
}

async function notice(tab) {
  await bill(tab)
  await tab.call("refuseClipboard")
  await tab.call("click", "Copy result")
}

// The step that's already picked does nothing when it's pressed.
const screens = [
  [aiming, "button:enabled:not(.undo)"],
  [diagram, "main button:not(.step[aria-pressed=true])"],
  [help, "dialog button"],
  [bill, "main button"],
  [notice, ".toast button"],
]

async function doubleEach(tab, isFinger, show, selector) {
  const { double } = doubledPresses(tab, isFinger)
  for (let at = 0; ; at++) {
    await show(tab)
    const labels = await tab.call("labels", selector)
    ok(at < labels.length)
    await double(labels[at])
    if (at === labels.length - 1) return
  }
}

describe("a double click or tap is one press, on every button but Undo", { concurrency: 4 }, () => {
  for (const [show, selector] of screens) {
    for (const [isFinger, width, height] of [[false, 1366, 768], [true, 375, 667]]) {
      test(`${show.name}, with a ${isFinger ? "finger" : "mouse"}`, () => withTab({}, async tab => {
        await tab.resize(width, height)
        if (isFinger) await tab.addTouchScreen()
        await doubleEach(tab, isFinger, show, selector)
      }))
    }
  }
})
