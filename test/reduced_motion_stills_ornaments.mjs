#!/usr/bin/env node
// For a player who asks for less motion, only the sheet moves. A page test can't see an animation.
import { deepEqual, notEqual } from "node:assert/strict"
import { test } from "node:test"
import { withTab } from "./support/chromium.mjs"

const settings = [
  ["the pole, the handle and the sheet all move", [], ["pole", "handle waiting"]],
  ["with reduced motion, only the sheet moves", ["--force-prefers-reduced-motion"], []],
]

for (const [title, flags, ornaments] of settings) {
  test(title, () => withTab({ flags }, async tab => {
    await tab.visit("/?game=7")
    deepEqual(await tab.call("animated"), ornaments)
    const before = await tab.call("style", ".sheet", "transform")
    await tab.call("wait", 250)
    notEqual(await tab.call("style", ".sheet", "transform"), before)
  }))
}
