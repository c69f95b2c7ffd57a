#!/usr/bin/env node
// If a menu opens while the mouse's button is down, the page never hears it let go. A page test
// can't leave that event out, so this sends the mouse's events one at a time.
import { deepEqual } from "node:assert/strict"
import { test } from "node:test"
import { withTab } from "./support/chromium.mjs"

const press = (tab, point) => tab.mouse("mousePressed", "#dial", point, { isHeld: true })
const move = (tab, point, isHeld) => tab.mouse("mouseMoved", "#dial", point, { isHeld })

async function openGame(tab) {
  await tab.resize(1366, 768)
  await tab.visit("/?game=7")
}

test("the mouse doesn't take the arrow with it on the way to Lift the board", () => withTab({}, async tab => {
  await openGame(tab)
  await press(tab, [0, 0])
  await move(tab, [32, -36], true)
  await move(tab, [60, 70], false)
  await tab.call("click", "Lift the board")
  deepEqual(await tab.call("labels", "h2"), ["Razor sharp! Dead on."])
}))
