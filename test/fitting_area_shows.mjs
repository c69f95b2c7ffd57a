#!/usr/bin/env node
// Works out the area that still fits after each step of the diagram, and reads its pixels. All nine
// slots are open and chalked, and the arrow is on the truth, so that everything is drawn there.
import { deepEqual, ok } from "node:assert/strict"
import { describe, test } from "node:test"
import { withTab } from "./support/chromium.mjs"
import { buyAll, chalkAll, liftBoard, moveArrow } from "./support/playing.mjs"

// These are first windows, with their stripes' angles from slot A to slot I.
const windows = [
  { game: 1, motion: [32, -57], angles: [50, 70, 340, 350, 330, 80, 20, 10, 40], screen: [1366, 900] },
  { game: 7, motion: [32, -36], angles: [40, 70, 30, 0, 110, 340, 90, 50, 10], screen: [320, 550] },
  { game: 241, motion: [-37, -37], angles: [0, 310, 280, 290, 250, 320, 270, 260, 20], screen: [1920, 1080] },
]

const speedToward = (degrees, [x, y]) => x * Math.sin(degrees * Math.PI / 180) - y * Math.cos(degrees * Math.PI / 180)
const steps = Array.from({ length: 401 }, (_, at) => at / 2 - 100)
const dial = steps.flatMap(x => steps.map(y => [x, y])).filter(point => Math.hypot(...point) < 98)

// A pixel on the area's edge is smoothed, so this keeps one and a half away from it.
function pointsThatFit(motion, angles, pixel) {
  return dial.filter(point => angles.every(across => {
    const real = speedToward(across, motion)
    return Math.abs(speedToward(across, point) - real) <= 0.15 * real - 1.5 * pixel
  }))
}

async function chalkAndAnswer(tab, { game, motion, screen }) {
  await tab.resize(...screen)
  await tab.visit(`/?game=${game}`)
  await buyAll(tab)
  await moveArrow(tab, motion)
  await chalkAll(tab)
  await liftBoard(tab)
}

async function lookAtEachStep(tab, window) {
  const faults = [], angles = []
  await chalkAndAnswer(tab, window)
  for (const step of (await tab.call("labels", ".step")).slice(1)) {
    angles.push(window.angles["ABCDEFGHI".indexOf(step.match(/slot (\w)/)[1])])
    await tab.call("click", step)
    await tab.call("scrollTo", "figure svg", 0)
    const points = pointsThatFit(window.motion, angles, 200 / await tab.call("widthOf", ".disc"))
    ok(points.length > 20, `${step} has too few points to judge`)

    // How white each point is, from 0 to 255, with these parts left out.
    async function whiteness(parts) {
      await tab.call("hide", parts)
      return tab.call("whitenessAt", "figure svg", points, await tab.picture())
    }

    const asDrawn = await whiteness("#nothing"), untraced = await whiteness(".outline")
    const untagged = await whiteness(".outline, figure .tag")
    const mean = asDrawn.reduce((sum, one) => sum + one) / points.length
    if (mean < 215) faults.push(`${step}: the area is only ${mean} white`)

    // The first slot's whole band is only washed over, so what's under it shows by nearly half.
    const darkest = Math.min(...untraced)
    if (darkest < (angles.length === 1 ? 140 : 255)) faults.push(`${step}: a point is only ${darkest} white`)
    if (untagged.some((one, at) => one !== untraced[at])) faults.push(`${step}: a tag is on the area`)
  }
  deepEqual(faults, [])
}

describe("nothing in the diagram hides the area that still fits", { concurrency: 2 }, () => {
  for (const window of windows) {
    test(`in game ${window.game}`, () => withTab({ flags: ["--disable-partial-raster"] }, tab => lookAtEachStep(tab, window)))
  }
})
