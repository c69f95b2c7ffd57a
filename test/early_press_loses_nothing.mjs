#!/usr/bin/env node
// What a crash took comes back a moment after the page opens. These press before that if they can.
import { deepEqual, equal } from "node:assert/strict"
import { describe, test } from "node:test"
import { setTimeout as sleep } from "node:timers/promises"
import { withSittings, withTab } from "./support/chromium.mjs"
import { answer, buy, chalk, goOn, goodArrow, liftBoard, moveArrow, standing, study } from "./support/playing.mjs"

async function standingOf(tab, game) {
  await tab.visit(`/?game=${game}`)
  return standing(tab)
}

// Chromium has written game 8 to localStorage's file by the time that it's killed, but not game 7.
async function playUntilKilled(tab) {
  await tab.visit("/?game=8")
  await buy(tab, "B")
  await sleep(6000)
  await tab.visit("/?game=7")
  for (let window = 1; window <= 2; window++) {
    await buy(tab, "A")
    await answer(tab, goodArrow)
    await goOn(tab)
  }
  equal(await standing(tab), "Score 8 | A | H | Window 3 of 5 | The parting")
  await sleep(3000)
}

// The browser only takes a real press to be the player's, and not a script's click.
async function press(tab, label) {
  await tab.press(await tab.call("firstSightOf", label), { count: 1, time: Date.now() })
}

async function pressOnSight(tab, game, slot, slowness) {
  await tab.resize(1366, 768)
  await tab.slowProcessor(slowness)
  await tab.startVisit(`/?game=${game}`)
  await press(tab, `Open slot ${slot} for 1 point`)
  await sleep(3000)
  await tab.slowProcessor(1)
}

describe("after the browser is killed, a press as soon as the board is drawn", { concurrency: 4 }, () => {
  for (const slowness of [1, 6]) {
    test(`loses nothing in other games, at 1/${slowness} speed`, () => withSittings({}, [playUntilKilled, async tab => {
      await pressOnSight(tab, 10, "A", slowness)
      equal(await standingOf(tab, 7), "Score 8 | A | H | Window 3 of 5 | The parting")
      equal(await standingOf(tab, 8), "Score −1 | A | B | D | E | Window 1 of 5 | A quick trim")
    }]))

    test(`counts in the latest window, at 1/${slowness} speed`, () => withSittings({}, [playUntilKilled, async tab => {
      await pressOnSight(tab, 7, "D", slowness)
      equal(await standing(tab), "Score 7 | A | D | H | Window 3 of 5 | The parting")
      equal(await standingOf(tab, 7), "Score 7 | A | D | H | Window 3 of 5 | The parting")
    }]))
  }
})

const buyA = tab => buy(tab, "A")
const aim = tab => moveArrow(tab, goodArrow)
const studyA = tab => study(tab, "A")
const chalkA = tab => chalk(tab, "A")
const arrow = { x: goodArrow[0], y: goodArrow[1] }

// Each kind of move, with the moves that it needs first, and the steps that lead up to its button.
const kinds = [
  { label: "Open slot A for 1 point", needs: [], steps: [], move: { buy: 0 } },
  { label: "Chalk it", needs: [buyA], steps: [aim, studyA], move: { chalk: [0, arrow] } },
  { label: "Rub out", needs: [buyA, aim, chalkA], steps: [studyA], move: { rub_out: 0 } },
  { label: "Lift the board", needs: [], steps: [aim], move: { answer: arrow } },
  { label: "Next window", needs: [aim, liftBoard], steps: [], move: "go_on" },
]

async function savedMoves(tab) {
  const diary = Object.entries(await tab.call("localTexts")).find(([key]) => key.endsWith("diary"))
  return Object.fromEntries(JSON.parse(diary[1]).games)
}

// The move can be made both in what the crash leaves of the game and in what had been saved.
async function moveAfterCrash(tab, game, { label, needs, steps, move }) {
  const perform = async all => { for (const step of all) await step(tab) }
  await tab.resize(1366, 768)
  await tab.visit(`/?game=${game}`)
  await perform(needs)
  await sleep(1000)
  const onDisk = await tab.call("localTexts")

  await tab.visit("/?game=7")
  if ((await tab.call("labels", "#dial")).length > 0) await answer(tab, goodArrow)
  await perform([goOn, ...needs])
  await sleep(3000)
  const saved = await savedMoves(tab)

  await tab.call("rollBackTo", onDisk)
  await tab.slowDatabase(3000)
  await tab.visit(`/?game=${game}`)
  const firstShown = await standing(tab)
  await perform(steps)
  await press(tab, label)
  await tab.call("wait", 1)
  deepEqual(await savedMoves(tab), { ...saved, [game]: [...saved[game] ?? [], move] })
  equal(firstShown.includes("Window 2 of 5"), game === 7)
}

describe("however late the lost moves come back, the first move is just added to them", { concurrency: 5 }, () => {
  for (const game of [7, 10]) {
    for (const kind of kinds) {
      test(`with "${kind.label}" in game ${game}`, () => withTab({}, tab => moveAfterCrash(tab, game, kind)))
    }
  }
})
