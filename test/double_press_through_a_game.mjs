#!/usr/bin/env node
// Plays a whole game, and doubles each press that brings another screen. Its second half then lands on
// something new, such as the dial, a slot or text.
import { describe } from "node:test"
import { byMouseAndFinger, expectOnePress, testOn } from "./support/double_presses.mjs"
import { moveArrow, straightUp, visitOtherThanToday } from "./support/playing.mjs"

const screens = [[320, 550], [568, 320], [844, 390], [1366, 650]]

async function playDoubled(tab, isFinger) {
  const double = (label, point) => expectOnePress(tab, isFinger, label, point)

  await tab.visit("/?game=7")
  await double("How it works")
  await double("Back to the window")
  await tab.call("click", "How it works")
  await double("outside the help", await tab.call("besideHelp"))
  for (const next of [...Array(4).fill("Next window"), "See your bill"]) {
    await moveArrow(tab, straightUp)
    await double("Lift the board")
    await double(next)
  }
  await double("Play another game")

  await visitOtherThanToday(tab, 1)
  await double("Play today's game")
}

describe("the second of two quick presses does nothing to what the first brought", { concurrency: 4 }, () => {
  testOn(byMouseAndFinger(screens), "in a whole game", playDoubled)
})
