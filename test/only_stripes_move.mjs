#!/usr/bin/env node
// Watches game 7's window as a player would, and sees which of its pixels change.
import { equal } from "node:assert/strict"
import { test } from "node:test"
import { withTab } from "./support/chromium.mjs"

function watchForTwoSeconds(tab) {
  return tab.changes(".window", [0, 500, 500, 500, 500].map(ms => () => tab.call("wait", ms)))
}

const screens = [[1024, 768], [412, 850], [1536, 730], [844, 390], [1366, 768], [390, 780], [320, 550], [568, 320]]

for (const [width, height] of screens) {
  test(`only the open slots change at ${width} by ${height}`, () => withTab({}, async tab => {
    await tab.resize(width, height)
    await tab.visit("/?game=7")
    equal(await watchForTwoSeconds(tab), "B C F")
  }))
}

test("only the open slots change after buying one, and in the next window", () => withTab({}, async tab => {
  await tab.resize(412, 850)
  await tab.visit("/?game=7")
  await tab.call("click", "Open slot E for 1 point")
  equal(await watchForTwoSeconds(tab), "B C E F")

  await tab.call("pressOnDial", "ArrowRight", 6)
  await tab.call("pressOnDial", "ArrowUp", 8)
  await tab.call("click", "Lift the board")
  await tab.call("wait", 1500)
  equal(await watchForTwoSeconds(tab), "elsewhere")

  await tab.call("click", "Lower the board and look again")
  await tab.call("wait", 1500)
  await tab.call("click", "Next window")
  equal(await watchForTwoSeconds(tab), "E H")
}))
