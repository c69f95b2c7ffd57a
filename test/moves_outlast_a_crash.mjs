#!/usr/bin/env node
// Kills the browser after each kind of move, and opens the game again.
import { equal } from "node:assert/strict"
import { test } from "node:test"
import { setTimeout as sleep } from "node:timers/promises"
import { withSittings } from "./support/chromium.mjs"

const standing = async tab => (await tab.call("labels", ".score, .slot.open, h2, #dial .chalk-letter")).join(" | ")

const expectStanding = async (tab, expected) => equal(await standing(tab), expected)

async function answer(tab) {
  await tab.call("pressOnDial", "ArrowRight", 6)
  await tab.call("pressOnDial", "ArrowUp", 8)
  await tab.call("click", "Lift the board")
}

async function chalk(tab) {
  await tab.call("pressOnDial", "ArrowUp", 8)
  await tab.call("click", "Study slot C")
  await tab.call("click", "Chalk it")
}

async function rubOut(tab) {
  await tab.call("click", "Study slot C")
  await tab.call("click", "Rub out")
}

async function rubOutAndUndo(tab) {
  await rubOut(tab)
  await tab.call("click", "Undo")
}

const moves = [
  [tab => tab.call("click", "Open slot E for 1 point"), "Score −1 | B | C | E | F | A quick trim"],
  [chalk, "Score −1 | B | C | E | F | A quick trim | C"],
  [rubOutAndUndo, "Score −1 | B | C | E | F | A quick trim | C"],
  [rubOut, "Score −1 | B | C | E | F | A quick trim"],
  [answer, "Score 9 | B | C | E | F | Razor sharp! 4 mm/s out."],
  [tab => tab.call("click", "Next window"), "Score 9 | E | H | Short back and sides"],
]

// Each sitting finds the last one's move, and makes the next. Left to itself, Chromium writes
// localStorage to disk no sooner than five seconds later.
const sitting = at => async tab => {
  await tab.visit("/?game=7")
  if (at > 0) await expectStanding(tab, moves[at - 1][1])
  if (at === moves.length) return

  const [move, after] = moves[at]
  await move(tab)
  await expectStanding(tab, after)
  await sleep(3000)
}

test("a crash doesn't refund a slot, undo chalk, take back an answer or go back a window", () =>
  withSittings({}, [0, 1, 2, 3, 4, 5, 6].map(sitting)))
