#!/usr/bin/env node
// Kills the browser after each kind of move, and opens the game again.
import { equal } from "node:assert/strict"
import { test } from "node:test"
import { setTimeout as sleep } from "node:timers/promises"
import { withSittings } from "./support/chromium.mjs"
import { answer, buy, chalk, goOn, goodArrow, moveArrow, rubOut, standing, straightUp } from "./support/playing.mjs"

async function aimAndChalk(tab) {
  await moveArrow(tab, straightUp)
  await chalk(tab, "C")
}

async function rubOutAndUndo(tab) {
  await rubOut(tab, "C")
  await tab.call("click", "Undo")
}

const afterBuying = "Score −1 | B | C | E | F | Window 1 of 5 | A quick trim"

const moves = [
  [tab => buy(tab, "E"), afterBuying],
  [aimAndChalk, `${afterBuying} | C`],
  [rubOutAndUndo, `${afterBuying} | C`],
  [tab => rubOut(tab, "C"), afterBuying],
  [tab => answer(tab, goodArrow), "Score 9 | B | C | E | F | Window 1 of 5 · A quick trim | Razor sharp! 4 mm/s out."],
  [goOn, "Score 9 | E | H | Window 2 of 5 | Short back and sides"],
]

// Each sitting finds the last one's move, and makes the next. Left to itself, Chromium writes
// localStorage to disk no sooner than five seconds later.
const sitting = at => async tab => {
  await tab.visit("/?game=7")
  if (at > 0) equal(await standing(tab), moves[at - 1][1])
  if (at === moves.length) return

  const [move, after] = moves[at]
  await move(tab)
  equal(await standing(tab), after)
  await sleep(3000)
}

test("a crash doesn't refund a slot, undo chalk, take back an answer or go back a window", () =>
  withSittings({}, [0, 1, 2, 3, 4, 5, 6].map(sitting)))
