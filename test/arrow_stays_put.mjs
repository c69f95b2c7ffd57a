#!/usr/bin/env node
// If a menu opens while the mouse's button is down, the page never hears it let go. A page test
// can't leave that event out, so this sends the mouse's events one at a time.
import { deepEqual } from "node:assert/strict"
import { test } from "node:test"
import { withTab } from "./support/chromium.mjs"
import { liftBoard } from "./support/playing.mjs"

const press = (tab, point) => tab.mouse("mousePressed", "#dial", point, { isHeld: true })
const move = (tab, point, isHeld) => tab.mouse("mouseMoved", "#dial", point, { isHeld })

async function openGame(tab) {
  await tab.resize(1366, 768)
  await tab.visit("/?game=7")
}

test("the mouse doesn't take the arrow with it on the way to Lift the board", () => withTab({}, async tab => {
  await openGame(tab)
  await press(tab, [0, 0])
  await move(tab, [32, -36], true)
  await move(tab, [60, 70], false)
  await liftBoard(tab)
  deepEqual(await tab.call("labels", "h2"), ["Razor sharp! Dead on."])
}))

// A drag may end after any number of moves, and be heard to end or not.
const drags = [0, 1, 2].flatMap(moves => [true, false].map(isHeard => ({ moves, isHeard })))

test("the arrow is always where the button was last down, after any two drags", () => withTab({}, async tab => {
  let points = 0, expected

  // Each point is straight up from the middle, and differs from the one before.
  async function visit(send, isHeld) {
    const speed = 10 + 7 * points++ % 80
    await send(tab, [0, -speed], isHeld)
    if (isHeld) expected = `Your arrow: ${speed} mm/s at 0°`
    await tab.call("wait", 1)
    deepEqual(await tab.call("labels", ".reading"), [expected])
    return [0, -speed]
  }

  await openGame(tab)
  for (const { moves, isHeard } of drags.flatMap(first => drags.flatMap(second => [first, second]))) {
    let point = await visit(press, true)
    for (let i = 0; i < moves; i++) point = await visit(move, true)
    if (isHeard) await tab.mouse("mouseReleased", "#dial", point, { isHeld: false })
    await visit(move, false)
  }
}))
