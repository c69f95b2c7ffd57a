#!/usr/bin/env node
// Compares each pixel of each open slot with endless stripes that slide at the true velocity. A
// seam, a stripe's end, another patch or a visible snap would all differ from those.
import { deepEqual, equal, ok } from "node:assert/strict"
import { describe, test } from "node:test"
import { withTab } from "./support/chromium.mjs"
import { endlessStripes } from "./support/endless_stripes.mjs"
import { buyAll, liftBoard, moveArrow, openSlots, straightUp, study } from "./support/playing.mjs"

// These are first windows, with their stripes' angles from slot A to slot I. In games 241 and 5651,
// a level slot and an upright one come within 1 mm of the seams, which is as near as any can.
const windows = [
  { game: 7, motion: [32, -36], angles: [40, 70, 30, 0, 110, 340, 90, 50, 10], screen: [1366, 768] },
  { game: 241, motion: [-37, -37], angles: [0, 310, 280, 290, 250, 320, 270, 260, 20], screen: [1920, 1080] },
  { game: 5651, motion: [51, -51], angles: [50, 80, 40, 110, 90, 10, 340, 350, 70], screen: [1536, 900] },
  { game: 40, motion: [-8, 51], angles: [240, 120, 160, 150, 140, 250, 190, 210, 220], screen: [390, 780] },
]

// The rims are taken off, so that all of a slot is compared and not just what they leave bare.
const noRims = ".rim, .rims { visibility: hidden }"

async function modelOf(tab, { rim, stripes, ink, cloth, motion, across }) {
  const inside = await tab.call("pointsInside", rim)
  ok(inside.points.length > 1000, `${rim} has too few pixels to judge`)
  const period = 2 * parseFloat(await tab.call("style", stripes, "stroke-dasharray"))
  return { rim, ...endlessStripes({ motion, across, period, ink, cloth, ...inside }) }
}

// A slot's stripes have to be in the ink of its own letter's disc.
async function modelsOfOpenSlots(tab, { motion, angles }) {
  const cloth = await tab.call("style", ".sheet .cloth", "fill"), models = new Map()
  for (const letter of await openSlots(tab)) {
    const place = "ABCDEFGHI".indexOf(letter), slot = `.slot.ink-${place}`
    const ink = await tab.call("style", `${slot} .tag circle`, "fill")
    const parts = { rim: `${slot} .rim`, stripes: `.patch.ink-${place} .stripes` }
    models.set(letter, await modelOf(tab, { ...parts, ink, cloth, motion, across: angles[place] }))
  }
  return models
}

async function faultsAt(tab, models, ms) {
  const rims = [...models.values()].map(model => model.rim)
  const colors = await tab.call("colorsInside", rims, await tab.picture())
  return [...models].flatMap(([name, model], i) => {
    const wrong = model.countWrong(ms, colors[i])
    return wrong === 0 ? [] : [`${wrong} pixels of ${name} at ${ms} ms`]
  })
}

async function watchWindow(tab, window) {
  const stroke = Math.floor(48_000 / Math.max(...window.motion.map(Math.abs)))
  const faults = []
  let now = 0

  // Returns how far the sheet moved.
  async function waitUntil(ms) {
    const shift = async () => (await tab.call("style", ".sheet", "transform")).match(/-?[\d.]+/g).slice(4)
    const before = await shift()
    await tab.call("wait", ms - now)
    now = ms
    return Math.hypot(...(await shift()).map((after, axis) => after - before[axis]))
  }

  // The seams come nearest on the last frame of a stroke, and on the first of the next.
  async function watch(times, snaps) {
    const models = await modelsOfOpenSlots(tab, window)
    for (const ms of [...times, ...snaps.flatMap(snap => [snap - 1, snap])].sort((a, b) => a - b)) {
      const moved = await waitUntil(ms)
      ok(!snaps.includes(ms) || moved > 40, `the sheet didn't snap back at ${ms} ms`)
      faults.push(...await faultsAt(tab, models, ms))
    }
    return models.size
  }

  await tab.resize(...window.screen)
  await tab.visit(`/?game=${window.game}`)
  await tab.call("addStyle", noRims)
  equal(await watch([0], []), 3)

  await buyAll(tab)
  equal(await watch([0, 250, 500, 750, 1000, 1250], [stroke, 2 * stroke]), 9)

  // The bars of a slot that's being studied have to stay off all nine.
  await moveArrow(tab, straightUp)
  await study(tab, "E")
  equal((await tab.call("labels", ".bars")).length, 1)
  equal(await watch([now + 100, now + 600], []), 9)

  await liftBoard(tab)
  await waitUntil(now + 1500)
  await tab.call("click", "Lower the board and look again")
  await waitUntil(now + 1100)
  await tab.call("scrollTo", ".window", 0)
  equal(await watch([now], [(Math.floor(now / stroke) + 1) * stroke]), 9)

  deepEqual(faults, [])
}

// The ribbon slides 30 to the right in 800 ms, and then starts again.
async function watchHelp(tab) {
  await tab.resize(1366, 768)
  await tab.visit("/?game=7")
  await tab.call("addStyle", noRims)
  await tab.call("click", "How it works")
  const models = new Map([["the help's slots", await modelOf(tab, {
    rim: ".rims",
    stripes: ".ribbon .stripes",
    ink: await tab.call("style", ".ribbon .stripes", "stroke"),
    cloth: await tab.call("style", "dialog figure svg", "background-color"),
    motion: [37.5, 0],
    across: 45,
  })]])

  const faults = []
  for (const ms of [0, 300, 799, 800, 1300]) {
    await tab.call("seek", ms)
    faults.push(...await faultsAt(tab, models, ms))
  }
  deepEqual(faults, [])
}

describe("a slot shows only its own stripes, which never jump", { concurrency: 2 }, () => {
  for (const window of windows) {
    test(`in game ${window.game}`, () => withTab({}, tab => watchWindow(tab, window)))
  }
  test("in the help", () => withTab({}, watchHelp))
})
