#!/usr/bin/env node
// Works a window out in chalk, with every press doubled.
import { describe } from "node:test"
import { byMouseAndFinger, expectOnePress, testOn } from "./support/double_presses.mjs"
import { moveArrow } from "./support/playing.mjs"

async function chalkDoubled(tab, isFinger) {
  const double = label => expectOnePress(tab, isFinger, label)

  await tab.visit("/?game=7")
  await moveArrow(tab, [30, 0])
  for (const label of ["Open slot A for 1 point", "Study slot A", "Study slot A"]) await double(label)
  for (const label of ["Study slot C", "Chalk it", "Study slot B", "Chalk it"]) await double(label)
  await moveArrow(tab, [0, -10])
  for (const label of ["Aim at my chalk", "Study slot B", "Rub out"]) await double(label)
}

describe("a double click or tap is one press", { concurrency: 2 }, () => {
  testOn(byMouseAndFinger([[320, 550], [1366, 650]]), "on a slot or a button for chalk", chalkDoubled)
})
