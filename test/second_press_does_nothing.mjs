#!/usr/bin/env node
// Plays a whole game with every press doubled. A page test can't look between the halves of a double
// click, or send a double tap.
import { describe, test } from "node:test"
import { withTab } from "./support/chromium.mjs"
import { doubledPresses } from "./support/doubled_presses.mjs"
import { moveArrow, straightUp, visitOtherThanToday } from "./support/playing.mjs"

const screens = [[320, 550], [568, 320], [844, 390], [1366, 650]]

async function playDoubled(tab, isFinger) {
  const { double, pressTwice } = doubledPresses(tab, isFinger)

  await tab.visit("/?game=7")
  await double("How it works")
  await double("Back to the window")
  await tab.call("click", "How it works")
  await pressTwice("outside the help", await tab.call("besideHelp"))
  for (const next of [...Array(4).fill("Next window"), "See your bill"]) {
    await moveArrow(tab, straightUp)
    await double("Lift the board")
    await double(next)
  }
  await double("Play another game")

  await visitOtherThanToday(tab, 1)
  await double("Play today's game")
}

describe("the second of two quick presses does nothing to what the first brought", { concurrency: 4 }, () => {
  for (const [width, height] of screens) {
    for (const isFinger of [false, true]) {
      test(`with a ${isFinger ? "finger" : "mouse"} at ${width} by ${height}`, () => withTab({}, async tab => {
        await tab.resize(width, height)
        await playDoubled(tab, isFinger)
      }))
    }
  }
})
