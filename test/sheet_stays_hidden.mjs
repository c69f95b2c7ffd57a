#!/usr/bin/env node
// Dyes the sheet black and then white, with time stopped. A pixel that differs at all is one where
// the sheet can be seen, however it got there.
//
// The games, the purchases and the screens are drawn from a seed. Set SEED to try others.
import { deepEqual } from "node:assert/strict"
import { hash } from "node:crypto"
import { describe, test } from "node:test"
import { withTab } from "./support/chromium.mjs"
import { liftBoard, moveArrow, openSlots, straightUp } from "./support/playing.mjs"

const zooms = [5, 1.75, 1.1, 1, 0.9, 0.67, 0.25]

// When Chromium paints just part of the page again, it smooths the edges there a little
// differently. This makes a picture depend only on what's drawn.
const flags = ["--disable-partial-raster"]

function newDice(seed) {
  let throws = 0
  return (low, high) => low + hash("md5", `${seed} ${throws++}`, "buffer").readUInt32BE() % (high - low + 1)
}

async function playAWindow(tab, zoom) {
  const between = newDice(`${process.env.SEED ?? 1} ${zoom}`)
  const game = between(1, 9999), faults = []

  // Each look is on a screen of any width, and then on a narrow one.
  async function look(moment, selector, behind, expected) {
    const narrowest = Math.round(320 * Math.max(zoom, 1)), shortest = Math.max(320, 200 * zoom)
    for (const widest of [1920, narrowest + 200]) {
      const width = between(narrowest, widest), height = between(shortest, 1080)
      await tab.resize(width, height)
      const dyes = ["black", "white"].map(color => () => tab.call("dye", behind, color))
      const seen = await tab.changes(selector, dyes)
      if (seen === expected) continue
      faults.push(`game ${game} ${moment}, ${width} by ${height}: ${seen}, not ${expected}`)
    }
  }

  await tab.visit(`/?game=${game}`)
  for (const price of await tab.call("labels", ".price")) {
    if (between(1, 3) === 1) await tab.call("click", price)
  }

  const open = (await openSlots(tab)).join(" ")
  await tab.call("wait", between(0, 2000))
  await look("before the answer", ".window", ".sheet", open)

  // A moving board passes over the seams, so the sheet shows below it but not in any slot. Fades
  // are held, since a shutter that took any time to close would let the first seam through.
  await moveArrow(tab, straightUp)
  await tab.call("holdFades", true)
  await liftBoard(tab)
  await tab.call("wait", between(100, 500))
  await look("as the board rises", ".window", ".sheet", "elsewhere")
  await tab.call("holdFades", false)

  await tab.call("wait", 1000)
  await tab.call("click", "Lower the board and look again")
  await tab.call("wait", between(600, 1000))
  await look("as the board comes down", ".window", ".sheet", "elsewhere")
  await tab.call("wait", 500)
  await look("lowered again", ".window", ".sheet", open)

  await tab.call("click", "How it works")
  await look("in the help", "dialog figure svg", ".ribbon", "slots")
  await tab.call("click", "Take the board away")
  await look("with the help's board away", "dialog figure svg", ".ribbon", "elsewhere slots")
  await tab.call("click", "Put the board back")
  await look("with the help's board back", "dialog figure svg", ".ribbon", "slots")

  deepEqual(faults, [])
}

describe("what's behind a board shows only through its open slots", { concurrency: 3 }, () => {
  for (const zoom of zooms) {
    test(`at zoom ${zoom}`, () => withTab({ zoom, flags }, tab => playAWindow(tab, zoom)))
  }
})
