#!/usr/bin/env node
// Watches game 7's window as a player would, and sees which of its pixels change.
import { equal } from "node:assert/strict"
import { test } from "node:test"
import { withTab } from "./support/chromium.mjs"
import { answer, buy, goOn, goodArrow } from "./support/playing.mjs"

function watchForTwoSeconds(tab) {
  return tab.changes(".window", [0, 500, 500, 500, 500].map(ms => () => tab.call("wait", ms)))
}

const screens = [[1024, 768], [412, 850], [1536, 730], [844, 390], [1366, 768], [390, 780], [320, 550], [568, 320]]

for (const [width, height] of screens) {
  test(`only the open slots change at ${width} by ${height}`, () => withTab({}, async tab => {
    await tab.resize(width, height)
    await tab.visit("/?game=7")
    equal(await watchForTwoSeconds(tab), "B C F")
  }))
}

test("only the open slots change after buying one, and in the next window", () => withTab({}, async tab => {
  await tab.resize(412, 850)
  await tab.visit("/?game=7")
  await buy(tab, "E")
  equal(await watchForTwoSeconds(tab), "B C E F")

  await answer(tab, goodArrow)
  await tab.call("wait", 1500)
  equal(await watchForTwoSeconds(tab), "elsewhere")

  await tab.call("click", "Lower the board and look again")
  await tab.call("wait", 1500)
  await goOn(tab)
  equal(await watchForTwoSeconds(tab), "E H")
}))
