#!/usr/bin/env node
// Doubles a press on each button but Undo. It finds the buttons on each screen, so that one which is
// added later is doubled too.
import { equal, ok } from "node:assert/strict"
import { describe } from "node:test"
import { expectOnePress, laptop, phone, pressTwice, testOn, waitOutDoublePress } from "./support/double_presses.mjs"
import {
  answer, chalk, finishGame, liftBoard, moveArrow, openSlots, showLastStep, straightUp, study, textOf,
} from "./support/playing.mjs"

// A press may change a game for good, so each button gets a game of its own.
let latestGame = 5000

async function aiming(tab) {
  await tab.visit(`/?game=${++latestGame}`)
  await moveArrow(tab, straightUp)
  const [first, second] = await openSlots(tab)
  for (const letter of [first, second]) await chalk(tab, letter)
  await study(tab, first)
  await moveArrow(tab, [-40, 0])
}

async function diagram(tab) {
  await aiming(tab)
  await liftBoard(tab)
  await showLastStep(tab)
  await tab.call("middleOf", "Next window")
}

async function help(tab) {
  await tab.visit("/?game=7")
  await tab.call("click", "How it works")
}

async function bill(tab) {
  await tab.visit("/?game=7")
  await finishGame(tab)
}

async function notice(tab) {
  await bill(tab)
  await tab.call("refuseClipboard")
  await tab.call("click", "Copy result")
}

// The step that's already picked does nothing when it's pressed.
const screens = [
  [aiming, "button:enabled:not(.undo)"],
  [diagram, "main button:not(.step[aria-pressed=true])"],
  [help, "dialog button"],
  [bill, "main button"],
  [notice, ".toast button"],
]

async function doubleEach(tab, isFinger, show, selector) {
  for (let at = 0; ; at++) {
    await show(tab)
    const labels = await tab.call("labels", selector)
    ok(at < labels.length)
    await expectOnePress(tab, isFinger, labels[at])
    if (at === labels.length - 1) return
  }
}

// On a button that switches between two states, the second half would undo the first.
async function doubleEachSwitch(tab, isFinger) {
  async function shown(selector) {
    await tab.call("wait", 1500)
    return textOf(tab, selector)
  }

  // The widest of these buttons is still under the pointer there, when its words get shorter.
  async function double(label) {
    await pressTwice(tab, await tab.call("rightEndOf", label), { isFinger, gap: 150 })
    await waitOutDoublePress()
  }

  await tab.visit("/?game=7")
  await double("Pause")
  equal(await shown(".pause"), "Play")
  await double("Play")
  equal(await shown(".pause"), "Pause")

  await answer(tab, straightUp)
  equal(await shown(".glass > svg"), "The whole sheet slides at 48 mm/s at 42°")
  await double("Lower the board and look again")
  equal(await shown(".glass > svg"), "Stripes slide behind slots B, C, F")
  await double("Raise the board")
  equal(await shown(".glass > svg"), "The whole sheet slides at 48 mm/s at 42°")

  await tab.call("click", "How it works")
  await double("Take the board away")
  equal(await shown("dialog figure button"), "Put the board back")
}

describe("a double click or tap is one press, on every button but Undo", { concurrency: 4 }, () => {
  for (const [show, selector] of screens) {
    testOn([laptop, phone], show.name, (tab, isFinger) => doubleEach(tab, isFinger, show, selector))
  }
  testOn([laptop, phone], "the switches", doubleEachSwitch)
})
