#!/usr/bin/env node
// What a crash took comes back a moment after the page opens. These press before that if they can.
import { equal } from "node:assert/strict"
import { describe, test } from "node:test"
import { setTimeout as sleep } from "node:timers/promises"
import { withSittings } from "./support/chromium.mjs"

const standing = async tab => (await tab.call("labels", ".score, .slot.open, .eyebrow")).join(" | ")

async function standingOf(tab, game) {
  await tab.visit(`/?game=${game}`)
  return standing(tab)
}

const buyA = tab => tab.call("click", "Open slot A for 1 point")

async function answer(tab) {
  await tab.call("pressOnDial", "ArrowRight", 6)
  await tab.call("pressOnDial", "ArrowUp", 8)
  await tab.call("click", "Lift the board")
}

const goOn = tab => tab.call("click", "Next window")

// Chromium has written game 8 to localStorage's file by the time that it's killed, but not game 7.
async function playUntilKilled(tab) {
  await tab.visit("/?game=8")
  await tab.call("click", "Open slot B for 1 point")
  await sleep(6000)
  await tab.visit("/?game=7")
  for (const move of [buyA, answer, goOn, buyA, answer, goOn]) await move(tab)
  equal(await standing(tab), "Score 8 | A | H | Window 3 of 5")
  await sleep(3000)
}

async function pressOnSight(tab, game, slot, slowness) {
  await tab.resize(1366, 768)
  await tab.slowProcessor(slowness)
  await tab.startVisit(`/?game=${game}`)
  await tab.press(await tab.call("firstSightOf", `Open slot ${slot} for 1 point`), { count: 1, time: Date.now() })
  await sleep(3000)
  await tab.slowProcessor(1)
}

describe("after the browser is killed, a press as soon as the board is drawn", { concurrency: 4 }, () => {
  for (const slowness of [1, 6]) {
    test(`loses nothing in other games, at 1/${slowness} speed`, () => withSittings({}, [playUntilKilled, async tab => {
      await pressOnSight(tab, 10, "A", slowness)
      equal(await standingOf(tab, 7), "Score 8 | A | H | Window 3 of 5")
      equal(await standingOf(tab, 8), "Score −1 | A | B | D | E | Window 1 of 5")
    }]))

    test(`counts in the latest window, at 1/${slowness} speed`, () => withSittings({}, [playUntilKilled, async tab => {
      await pressOnSight(tab, 7, "D", slowness)
      equal(await standing(tab), "Score 7 | A | D | H | Window 3 of 5")
      equal(await standingOf(tab, 7), "Score 7 | A | D | H | Window 3 of 5")
    }]))
  }
})
